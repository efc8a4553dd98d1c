// Guesses which student a typed name means. Only staff see a guess, and it counts for nothing until
// one of them confirms it.
import ./book { Book }
import ./full_names { FullNames }
import ./likeness { Likeness, Word }
import ./name_words { is_possessive, words_of }
import ./nicknames

// `among_words` is for a student whose full name was typed along with other words, and `partial`
// for one who just fits some of the words.
pub type Reason = same | nickname | spelling | matched_before | among_words | partial

// A guess is `best` if it isn't partial, and no other fits better. Several can tie.
pub data Guess { student_id: Text, reason: Reason, is_best: Bool }

const max_guesses = 3

// These are the words that people put around a name.
const owners = words_of("my our her his")
const relations = words_of("son daughter friend")
const filler = Set.of(owners + relations + words_of("the left right middle front back on in"))

// These mean someone different in each photo.
const descriptions = Set.of(
  words_of(
    """
      a an me unknown someone somebody other another boy girl kid child student classmate
      brother sister cousin niece nephew grandson granddaughter
      """.replace("\n", " ")
  )
)

// The students, by position, who have a word in their first name or nickname, or their last name.
data Entry { word: Word, given: List<Int> = [], family: List<Int> = [] }

// The words of a typed name that a guess goes by, in their order. A student has to fit all that are
// `needed`. `scored` also has those that seem to be filler, but are in a name on the roster. Such a
// word counts only for a student who has it, as Son Tran and Mai Her do.
data Reading { needed: List<Text>, scored: List<Text> }

// How well one typed word fits one student.
data Hit { likeness: Likeness, is_given: Bool }

// How well a whole typed name fits one student.
data Fit { student: Int, points: Int, reason: Reason }

pub type Guesser {
  full_names: FullNames,
  ids: List<Text> = [],
  initials: List<(Text, Text)> = [],
  entries: Map<Text, Entry> = Map(),
  confirmed: Map<List<Text>, Set<Int>> = Map(),  // Who each name has meant in other photos.
  hits: Map<Text, Map<Int, Hit>> = Map(),  // This remembers each word that has been looked up.
}

pub fn Guesser.new(book: Book) -> Guesser {
  var guesser = Guesser { full_names: FullNames(book.students.values()) }
  var positions = Map<Text, Int>()
  for id, student in book.students {
    positions[id] = guesser.ids.size
    guesser.enroll(id, words_of("{student.first} {student.goes_by}"), words_of(student.last))
  }

  for photo in book.photos {
    for mention in photo.mentions {
      (some(typed), some(:student(id))) = (mention.typed, mention.matched) else continue
      words = words_of(typed)
      if words.all(word => filler.has(word) or descriptions.has(word)) { continue }
      _ = guesser.confirmed.get_or_insert(words, Set()).add(positions[id])
    }
  }

  guesser
}

fn Guesser.enroll(edit self, id: Str, given: [Text], family: [Text]) {
  for word in given {
    @entries.get_or_insert(word, Entry { word: Word(word) }).given.push(@ids.size)
  }

  for word in family {
    @entries.get_or_insert(word, Entry { word: Word(word) }).family.push(@ids.size)
  }

  @initials.push((Text(given.first() else ""), Text(family.first() else "")))
  @ids.push(id)
}

// Returns the likeliest students first. Any who tie for best are all there.
pub fn Guesser.guesses(edit self, typed: Str) -> List<Guess> {
  var fits = @fits(typed)
  fits.sort_by(fit => (fit.reason is :partial, -fit.points))
  top = fits.first()?.points else 0
  var found = List<Guess>()
  for fit in fits {
    is_best = fit.points == top and fit.reason is not :partial
    if found.size >= max_guesses and not is_best { break }

    // Once a student fits the whole name, those who share just a part of it are noise.
    if fit.reason is :partial and found.any(guess => guess.is_best) { break }
    found.push(Guess { student_id: @ids[fit.student], reason: fit.reason, is_best })
  }

  found
}

// There are three kinds of guess. A later kind only replaces a fit that's partial.
fn Guesser.fits(edit self, typed: Str) -> List<Fit> {
  words = words_of(typed)
  reading = @read(words, is_possessive(typed))
  var fits = @fits_word_by_word(reading)
  @add_earlier_matches(edit fits, words, reading)
  @add_names_among_words(edit fits, typed)
  fits.values()
}

fn Guesser.read(self, words: [Text], has_possessive: Bool) -> Reading {
  var needed = words.filter(word => not filler.has(word)), scored = without_relations(words)

  // Without its filler, "Dan's friend" would be Dan.
  if needed.is_empty() or has_possessive { (needed, scored) = (words.list(), words.list()) }

  // This limits the work. A long name's ends say the most.
  if needed.size > 4 { needed.remove_range(2, needed.size - 2) }
  scored.retain(word => needed.has(word) or @entries.has(word))
  Reading { needed, scored }
}

// Returns a fit for each student whose name is like any of the needed words, by their position.
fn Guesser.fits_word_by_word(edit self, reading: Reading) -> Map<Int, Fit> {
  for word in reading.scored { @look_up(word) }

  var fits = Map<Int, Fit>()
  for word in reading.needed {
    for student, _ in @hits[word] {
      if not fits.has(student) { fits[student] = @fit(student, reading) }
    }
  }

  fits
}

// An earlier match is worth a nickname. So it teaches "Bubba", but doesn't settle "Maya".
fn Guesser.add_earlier_matches(
  self,
  edit fits: Map<Int, Fit>,
  words: List<Text>,
  reading: Reading,
) {
  points = Likeness.nickname.points * reading.needed.size
  for student in @confirmed.get(words) else Set() {
    if fits.get(student) is some(fit) and fit.reason is not :partial { continue }
    fits[student] = Fit { student, points, reason: :matched_before }
  }
}

// With no better fit, everyone whose full name is in the text ties.
fn Guesser.add_names_among_words(self, edit fits: Map<Int, Fit>, typed: Str) {
  if fits.any((_, fit) => fit.reason is not :partial) { return }
  for student in @full_names.find_in(typed) {
    fits[student] = Fit { student, points: 0, reason: :among_words }
  }
}

// Leaves out a pair such as "my son", in which neither word is a name.
fn without_relations(words: [Text]) -> List<Text> {
  var kept = List<Text>()
  for word in words {
    if relations.has(word) and owners.has(kept.last() else "") {
      _ = kept.pop()
    } else {
      kept.push(word)
    }
  }

  kept
}

fn Guesser.look_up(edit self, typed: Str) {
  if @hits.has(typed) { return }
  var hits = Map<Int, Hit>()
  (word, long_forms) = (Word(typed), nicknames.long_forms(typed))
  for _, entry in @entries {
    found = likeness.compare(word, long_forms, entry.word) else continue
    for student in entry.given {
      keep_closer(edit hits, student, Hit { likeness: found, is_given: true })
    }

    if found is :nickname | :shortened { continue }
    for student in entry.family {
      keep_closer(edit hits, student, Hit { likeness: found, is_given: false })
    }
  }

  @hits[typed] = hits
}

fn keep_closer(edit hits: Map<Int, Hit>, student: Int, hit: Hit) {
  if hit.likeness.points > (hits.get(student)?.likeness.points else 0) { hits[student] = hit }
}

fn Guesser.fit(self, student: Int, reading: Reading) -> Fit {
  var points = 0, reason = Reason.same, is_first = true
  (first, last) = @initials[student]
  for word in reading.scored {
    found = @hits[word].get(student)
    if found?.likeness != some(:same) and not reading.needed.has(word) { continue }
    if found is some(hit) {
      // A name usually starts with the first name, so "Jordan" is likelier that than a last name.
      points += hit.likeness.points + (if hit.is_given == is_first { 1 } else { 0 })
      reason = weaker(reason, reason_for(hit.likeness))
    } else if (if is_first { first } else { last }).starts_with(word) {
      points += 6  // This is an initial, or the start of a last name.
    } else {
      reason = :partial
    }

    is_first = false
  }

  Fit { student, points, reason }
}

fn weaker(first: Reason, second: Reason) -> Reason {
  if Int(first) > Int(second) { first } else { second }
}

table reason_for(likeness: Likeness) -> Reason {
  :same                            => :same
  :nickname or :shortened          => :nickname
  :misspelled or :badly_misspelled => :spelling
}

// All that's worked out from the book, for the screens to share.
import ./book { Book }
import ./counting { appears_in }
import ./guessing { Guess, Guesser }
import ./namesakes
import ./queue { Guesses, Prospect }

// `names` has what each student is called on the staff's screens, by id.
pub data Survey {
  book: Book,
  names: Map<Text, Text>,
  counts: Map<Text, Int>,
  guesses: Guesses,
  queue: List<Prospect>,
}

pub fn Survey.new(take book: Book) -> Survey {
  claim identical(result.book, old book)

  // The queue is worked out from the same photos and counts that are shown beside it.
  claim every id: Text {
    result.count(id) == result.book.photos.count(photo => appears_in(photo, id))
      and result.counts.has(id) == result.book.photos.any(photo => appears_in(photo, id))
  }

  claim identical(result.queue, queue.of(result.book.photos, result.guesses, result.counts))

  (counts, guesses) = (counting.appearances(book.photos), guess_all(book))
  ranked = queue.of(book.photos, guesses, counts)
  names = namesakes.shown_names(book.students)
  Survey { book, names, counts, guesses, queue: ranked }
}

pub fn Survey.count(self, student_id: Str) -> Int { @counts.get(student_id) else 0 }

pub fn Survey.pages_by_student(self) -> Map<Text, Set<Int>> {
  var pages = Map<Text, Set<Int>>()
  for photo in @book.photos {
    :spread(spread_id) = photo.review.place else continue
    for id in photo.students() {
      _ = pages.get_or_insert(id, Set()).add(@book.spreads[spread_id].page)
    }
  }

  pages
}

pub fn Survey.offers_by_student(self) -> Map<Text, Int> {
  var offers = Map<Text, Int>()
  for prospect in @queue {
    for id in prospect.brings_in + prospect.might_bring_in { offers.get_or_insert(id, 0) += 1 }
  }

  offers
}

// Returns the students whom an unconfirmed name in a placed photo may mean.
pub fn Survey.awaiting_confirmation(self) -> Set<Text> {
  var found = Set<Text>()
  for photo in @book.photos {
    if not photo.is_placed() { continue }
    for mention in photo.mentions {
      for guess in @guesses.get((photo.code, mention.position)) else [] {
        if guess.is_best { _ = found.add(guess.student_id) }
      }
    }
  }

  found
}

// Anyone can send names, so both the work and the size of the answer are limited, and the oldest
// offers get their guesses first. `max_names` limits the different names that are looked up, and
// `max_choices` the guesses in all for names that have several.
// Dropped photos come last, so that junk stops taking up the limits once it has been dropped.
fn guess_all(book: Book, max_names: Int = 10_000, max_choices: Int = 100_000) -> Guesses {
  var guesser = Guesser(book), guesses: Guesses = Map()
  var by_name = Map<Text, List<Guess>>(), choices_left = max_choices
  for photo in book.photos.sorted_by(it => (it.review.place is :dropped, it.offer.sent_at)) {
    for mention in photo.mentions {
      (some(typed), none) = (mention.typed, mention.matched) else continue
      if not by_name.has(typed) {
        if by_name.size >= max_names { continue }
        by_name[typed] = guesser.guesses(typed)
      }

      // A tie is left out whole, since a part of it could pass for a clear guess.
      edit found = by_name[typed]
      if found.size > max(choices_left, 1) { found = [] }
      if found.size > 1 { choices_left -= found.size }
      if not found.is_empty() { guesses[(photo.code, mention.position)] = found }
    }
  }

  guesses
}

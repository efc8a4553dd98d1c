// The order of the queue, which favors the photos that would bring in a missing student.
import ./book { Photo }
import ./guessing { Guess }

// The guesses for each name that's still unmatched, by its text.
pub type Guesses = Map<Text, List<Guess>>

// What placing a photo could do for the book. The lists have the ids of missing students.
pub data Prospect {
  code: Text,
  sent_at: Moment,
  brings_in: List<Text>,             // They're confirmed in it, or a name clearly points to them.
  might_bring_in: List<Text>,        // A name fits them, but fits someone else as well.
  only_chance_for: List<Text> = [],  // No other photo in the queue brings them in.
}

// Returns the photos that are waiting, with the most useful first.
pub fn of(photos: [Photo], guesses: Guesses, counts: Map<Text, Int>) -> List<Prospect> {
  claim every i in 1..result.size { result[i - 1].brings_in.size >= result[i].brings_in.size }

  // No family's offer is lost from the queue.
  claim result.size == photos.count(photo => photo.review.place is :queue)

  waiting = photos.filter(photo => photo.review.place is :queue)
  ranked(with_only_chances(waiting.map(photo => prospect(photo, guesses, counts))))
}

fn prospect(photo: Photo, guesses: Guesses, counts: Map<Text, Int>) -> Prospect {
  claim every id in result.brings_in { not counts.has(id) }
  claim every id in photo.students() { counts.has(id) or result.brings_in.has(id) }

  (likely, unclear) = guessed_students(photo, guesses)
  confirmed = photo.students()
  clear = confirmed.keys() + likely.keys().filter(id => not confirmed.has(id))
  Prospect {
    code: photo.code,
    sent_at: photo.offer.sent_at,
    brings_in: clear.filter(id => not counts.has(id)),
    might_bring_in: unclear.keys().filter(id => not counts.has(id) and not clear.has(id)),
  }
}

// Returns the students whom a name clearly points to, and those who tie with someone for a name.
fn guessed_students(photo: Photo, guesses: Guesses) -> (Set<Text>, Set<Text>) {
  var likely = Set<Text>(), unclear = Set<Text>()
  for typed in photo.unmatched_names() {
    best = (guesses.get(typed) else []).filter(guess => guess.is_best)
    for guess in best {
      _ = if best.size == 1 { likely.add(guess.student_id) } else { unclear.add(guess.student_id) }
    }
  }

  (likely, unclear)
}

fn with_only_chances(prospects: [Prospect]) -> List<Prospect> {
  var chances = Map<Text, Int>()
  for id in prospects.flat_map(it => it.brings_in) { chances.get_or_insert(id, 0) += 1 }
  prospects.map(it => Prospect {
    ..it,
    only_chance_for: it.brings_in.filter(id => chances[id] == 1),
  })
}

fn ranked(prospects: [Prospect]) -> List<Prospect> {
  claim is_permutation(result, prospects)
  claim every i in 1..result.size { result[i - 1].brings_in.size >= result[i].brings_in.size }

  prospects.sorted_by(
    it => (-it.brings_in.size, -it.only_chance_for.size, -it.might_bring_in.size, it.sent_at)
  )
}

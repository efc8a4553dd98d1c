// All that's worked out from the book, for the screens to share.
import ./book { Book }
import ./counting { appears_in }
import ./guessing { Guesser }
import ./queue { Guesses, Prospect }

pub data Survey { book: Book, counts: Map<Text, Int>, guesses: Guesses, queue: List<Prospect> }

pub fn Survey.new(take book: Book) -> Survey {
  claim identical(result.book, old book)

  // The queue is worked out from the same photos and counts that are shown beside it.
  claim every id: Text {
    result.count(id) == result.book.photos.count(photo => appears_in(photo, id))
      and result.counts.has(id) == result.book.photos.any(photo => appears_in(photo, id))
  }

  claim identical(result.queue, queue.of(result.book.photos, result.guesses, result.counts))

  (counts, guesses) = (counting.appearances(book.photos), guess_all(book))
  ranked = queue.of(book.photos, guesses, counts)
  Survey { book, counts, guesses, queue: ranked }
}

pub fn Survey.count(self, student_id: Str) -> Int { @counts.get(student_id) else 0 }

pub fn Survey.pages_by_student(self) -> Map<Text, Set<Int>> {
  var pages = Map<Text, Set<Int>>()
  for photo in @book.photos {
    :spread(spread_id) = photo.review.place else continue
    for id in photo.students() {
      _ = pages.get_or_insert(id, Set()).add(@book.spreads[spread_id].page)
    }
  }

  pages
}

pub fn Survey.offers_by_student(self) -> Map<Text, Int> {
  var offers = Map<Text, Int>()
  for prospect in @queue {
    for id in prospect.brings_in + prospect.might_bring_in { offers.get_or_insert(id, 0) += 1 }
  }

  offers
}

// Returns the students whom an unconfirmed name in a placed photo may mean.
pub fn Survey.awaiting_confirmation(self) -> Set<Text> {
  var found = Set<Text>()
  for photo in @book.photos {
    if not photo.is_placed() { continue }
    for typed in photo.unmatched_names() {
      for guess in @guesses.get(typed) else [] {
        if guess.is_best { _ = found.add(guess.student_id) }
      }
    }
  }

  found
}

// Anyone can send names, so the work is limited, and the oldest offers get their guesses first.
// Dropped photos are skipped, so that junk stops taking up the limit once it has been dropped.
fn guess_all(book: Book, max_names: Int = 10_000) -> Guesses {
  var guesser = Guesser(book), guesses: Guesses = Map()
  for photo in book.photos.sorted_by(it => it.offer.sent_at) {
    if photo.review.place is :dropped { continue }
    for typed in photo.unmatched_names() {
      if guesses.size >= max_names { return guesses }
      if not guesses.has(typed) { guesses[typed] = guesser.guesses(typed) }
    }
  }

  guesses
}

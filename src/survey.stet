// All that's worked out from the book, for the screens to share.
import ./book { Book }
import ./counting
import ./guessing { Guesser }
import ./queue { Guesses, Prospect }

pub data Survey { book: Book, counts: Map<Text, Int>, guesses: Guesses, queue: List<Prospect> }

pub fn Survey.new(take book: Book) -> Survey {
  (counts, guesses) = (counting.appearances(book.photos), guess_all(book))
  ranked = queue.of(book.photos, guesses, counts)
  Survey { book, counts, guesses, queue: ranked }
}

pub fn Survey.count(self, student_id: Str) -> Int { @counts.get(student_id) else 0 }

// Dropped photos are skipped, so that junk stops costing time once it has been dropped.
fn guess_all(book: Book) -> Guesses {
  var guesser = Guesser(book), guesses: Guesses = Map()
  for photo in book.photos {
    if photo.review.place is :dropped { continue }
    for mention in photo.mentions {
      (some(typed), none) = (mention.typed, mention.matched) else continue
      if not guesses.has(typed) { guesses[typed] = guesser.guesses(typed) }
    }
  }

  guesses
}

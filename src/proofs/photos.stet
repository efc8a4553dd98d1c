// The lemmas that take the queue's claims from the book to the saved rows.
part of photos

proof fn queue_is_fair(survey: Survey, db: State) {
  require every it in survey.book.photos { access.is_saved(it, db) }
  require every id: Text { survey.counts.has(id) == db.is_in_book(id) }
  require every it in survey.queue {
    any photo in survey.book.photos {
      photo.review.place is :queue and queue.describes(it, photo, survey.guesses, survey.counts)
    }
  }

  claim every it in survey.queue { db.place_of(it.code) == :queue and is_fair(it, db, it.code) }

  prove every photo in survey.book.photos {
    every id: Text {
      queue.seems_to_show(photo, survey.guesses, id) or not db.is_confirmed(photo.code, id)
    }
  } by {
    access.matches_agree(photo, db, id)
  }
}

proof fn piles_hold_all(photos: [Photo], waiting: [Text], decided: [Text]) {
  require is_permutation(waiting, photos.filter(it => it.review.place is :queue).map(it => it.code))
  require is_permutation(
    decided,
    photos.filter(it => it.review.place is not :queue).map(it => it.code),
  )

  claim is_permutation(waiting + decided, photos.map(it => it.code))

  first = photos.filter(it => it.review.place is :queue)
  rest = photos.filter(it => it.review.place is not :queue)
  permutation_partition(
    photos,
    it => it.review.place is :queue,
    it => it.review.place is not :queue,
  )
  permutation_map(first + rest, photos, it => it.code)
  prove (first + rest).map(it => it.code) == first.map(it => it.code) + rest.map(it => it.code)
}

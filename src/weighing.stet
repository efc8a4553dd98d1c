// What a swap would do for the book, and the order in which a photo's swaps and trades are listed.
import ./book { Photo }
import ./queue
import ./survey { Survey }

// A swap with the `other` photo. `lost` has students' ids.
pub data Weighed { other: Photo, balance: Int, lost: List<Text> }

spec fn can_swap(first: Photo, second: Photo) -> Bool {
  (first.review.place, second.review.place) is (:queue, :spread(_)) | (:spread(_), :queue)
}

spec fn is_favored(other: Photo) -> Bool {
  if other.review.place is :queue {
    other.review.is_handed_in
  } else {
    not other.review.is_handed_in
  }
}

spec fn may_precede(first: Weighed, second: Weighed) -> Bool {
  if first.balance != second.balance {
    first.balance > second.balance
  } else if first.lost.size != second.lost.size {
    first.lost.size < second.lost.size
  } else if is_favored(first.other) != is_favored(second.other) {
    is_favored(first.other)
  } else {
    first.other.offer.sent_at <= second.other.offer.sent_at
  }
}

// Returns every swap for a waiting or a placed photo, with the best first.
pub fn swaps_for(survey: Survey, photo: Photo) -> List<Weighed> {
  require photo.review.place is not :dropped
  claim is_permutation(
    result.map(it => it.other),
    survey.book.photos.filter(it => can_swap(photo, it)),
  )
  claim every i in 1..result.size { may_precede(result[i - 1], result[i]) }

  others = survey.book.photos.filter(other => {
    if photo.is_placed() { other.review.place is :queue } else { other.is_placed() }
  })

  swaps = others.map(other => weigh(survey, photo, other))
  ordered = ranked(swaps)
  prove others == survey.book.photos.filter(it => can_swap(photo, it))
  prove swaps.map(it => it.other) == others
  proof permutation_map(ordered, swaps, it => it.other)
  ordered
}

// It's better to take out a picture that hasn't been handed in, and to put in one that has.
fn ranked(swaps: [Weighed]) -> List<Weighed> {
  swaps.sorted_by(
    it => (
      -it.balance,
      it.lost.size,
      it.other.review.is_handed_in == it.other.is_placed(),
      it.other.offer.sent_at,
    )
  )
}

fn weigh(survey: Survey, photo: Photo, other: Photo) -> Weighed {
  claim identical(result.other, other)

  incoming = if photo.is_placed() { other } else { photo }
  outgoing = if photo.is_placed() { photo } else { other }
  (arriving, leaving) = (incoming.students(), outgoing.students())
  Weighed {
    other,
    balance: worth(survey, incoming, leaving).size - worth(survey, outgoing, leaving).size,
    lost: leaving.keys()
      .filter(id => not is_elsewhere(survey, id, leaving) and not arriving.has(id)),
  }
}

// Returns the students who count toward a photo's worth.
fn worth(survey: Survey, photo: Photo, leaving: Set<Text>) -> List<Text> {
  var shown = photo.students()
  for id in queue.guessed_students(photo, survey.guesses).0 { _ = shown.add(id) }
  shown.keys().filter(id => not is_elsewhere(survey, id, leaving))
}

// `leaving` has the students who are confirmed in the outgoing photo.
fn is_elsewhere(survey: Survey, student_id: Str, leaving: Set<Text>) -> Bool {
  survey.count(student_id) > Int(leaving.has(student_id))
}

// Returns those whom an unconfirmed name in either photo clearly means, and who'd be missing after
// the swap.
pub fn unconfirmed(survey: Survey, incoming: Photo, outgoing: Photo) -> List<Text> {
  (arriving, leaving) = (incoming.students(), outgoing.students())
  var meant = queue.guessed_students(incoming, survey.guesses).0
  for id in queue.guessed_students(outgoing, survey.guesses).0 { _ = meant.add(id) }
  meant.keys().filter(id => not is_elsewhere(survey, id, leaving) and not arriving.has(id))
}

// Returns the photos on the other spreads, by page and then by age.
pub fn trades_for(survey: Survey, photo: Photo) -> List<Photo> {
  others = survey.book.photos.filter(other => {
    photo.is_placed() and other.is_placed() and other.review.place != photo.review.place
  })

  others.sorted_by(other => (page_of(survey, other), other.offer.sent_at))
}

fn page_of(survey: Survey, placed: Photo) -> Int {
  :spread(id) = placed.review.place else panic("it's placed")
  survey.book.spreads[id].page
}

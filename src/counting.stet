// How many times each student is in the book.
import ./book { Photo }

// This is the spec's rule. It shares no code with what it checks.
pub spec fn appears_in(photo: Photo, student_id: Str) -> Bool {
  photo.review.place is :spread(_)
    and photo.mentions.any(it => it.matched == some(:student(student_id)))
}

// Returns each student's count by their id, and leaves out those who are missing.
pub fn appearances(photos: [Photo]) -> Map<Text, Int> {
  claim every id: Text {
    (result.get(id) else 0) == photos.count(photo => appears_in(photo, id))
  }

  // Nobody is overlooked because the book is wrongly thought to have them.
  claim every id: Text { result.has(id) == photos.any(photo => appears_in(photo, id)) }

  var counts = Map<Text, Int>()
  for photo in photos {
    if not photo.is_placed() { continue }
    for id in photo.students() { counts[id] = (counts.get(id) else 0) + 1 }
  }

  counts
}

// Returns the ids of the students who are in the book `before` some change, and not `after` it.
pub fn who_is_lost(before: [Photo], after: [Photo]) -> List<Text> {
  claim result.all_distinct(id => id)
  claim every id: Text {
    result.has(id)
      == (before.any(photo => appears_in(photo, id))
        and not after.any(photo => appears_in(photo, id)))
  }

  remaining = appearances(after)
  appearances(before).keys().filter(id => not remaining.has(id))
}

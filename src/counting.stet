// How many times each student is in the book.
import ./book { Photo }

// This is the spec's rule. It shares no code with what it checks.
pub spec fn appears_in(photo: Photo, student_id: Str) -> Bool {
  photo.review.place is :spread(_)
    and photo.mentions.any(it => it.matched == some(:student(student_id)))
}

// Returns each student's count by their id, and leaves out those who are missing.
pub fn appearances(photos: [Photo]) -> Map<Text, Int> {
  claim every id: Text {
    (result.get(id) else 0) == photos.count(photo => appears_in(photo, id))
  }

  // Nobody is overlooked because the book is wrongly thought to have them.
  claim every id: Text { result.has(id) == photos.any(photo => appears_in(photo, id)) }

  var counts = Map<Text, Int>()
  for photo in photos {
    if not photo.is_placed() { continue }
    for id in photo.students() { counts[id] = (counts.get(id) else 0) + 1 }
  }

  counts
}

// The ids of the students who leave the book in some change, and of those who come into it.
pub data Difference { lost: List<Text>, gained: List<Text> }

pub fn difference(before: [Photo], after: [Photo]) -> Difference {
  claim result.lost.all_distinct(id => id) and result.gained.all_distinct(id => id)
  claim every id: Text {
    was_in = before.any(photo => appears_in(photo, id))
    is_in = after.any(photo => appears_in(photo, id))
    result.lost.has(id) == (was_in and not is_in)
      and result.gained.has(id) == (is_in and not was_in)
  }

  (earlier, later) = (appearances(before), appearances(after))
  Difference {
    lost: earlier.keys().filter(id => not later.has(id)),
    gained: later.keys().filter(id => not earlier.has(id)),
  }
}

// The whole yearbook as a plain value, which the counts and the queue are worked out from.
import ./rows { Match, Offer, Review, Spread, Student }

// One name in a photo. `typed` is none for a student whom the staff spotted and added.
pub data Mention { position: Int, typed: Text?, matched: Match? }

pub data Photo { code: Text, offer: Offer, review: Review, mentions: List<Mention> }

// Students and spreads are by id.
pub data Book { students: Map<Text, Student>, spreads: Map<Text, Spread>, photos: List<Photo> }

pub fn Photo.is_placed(self) -> Bool { @review.place is :spread(_) }

// Returns the ids of the students who have been confirmed in this photo.
pub fn Photo.students(self) -> Set<Text> {
  claim every id: Text {
    result.has(id) == @mentions.any(it => it.matched == some(:student(id)))
  }

  var found = Set<Text>()
  for mention in @mentions {
    if mention.matched is some(:student(id)) { _ = found.add(id) }
  }

  found
}

pub fn Book.placed_codes(self) -> List<Text> {
  @photos.filter(photo => photo.is_placed()).map(photo => photo.code)
}

// The rows that the server saves. A form shows the message that follows each `where`.

pub type PersonName = Text
  where not it.is_blank() and it.char_count() <= 100, "Enter a name of up to 100 characters."

pub type Occasion = Text
  where not it.is_blank() and it.char_count() <= 200,
    "Describe the occasion in up to 200 characters."

pub type Contact = Text where it.char_count() <= 120, "Keep this to 120 characters."

// What a family sent, in their own words.
pub data Offer {
  occasion: Occasion,
  names: List<Text>,
  sender: PersonName,
  contact: Contact,
  sent_at: Moment,
}

pub type NamePart = Text
  where not it.is_blank() and it.char_count() <= 50, "Enter a name of up to 50 characters."

pub type Nickname = Text where it.char_count() <= 50, "Keep this to 50 characters."
pub type Grade = Int where 0 <= it <= 12, "Enter a grade from 1 to 12, or 0 for kindergarten."

// `goes_by` is empty unless the school knows them by another name.
pub data Student { first: NamePart, last: NamePart, grade: Grade, goes_by: Nickname = "" }

pub fn Student.name(self) -> Text { "{@first} {@last}" }

pub type Title = Text
  where not it.is_blank() and it.char_count() <= 60, "Enter a title of up to 60 characters."

pub type LeftPage = Int
  where 2 <= it <= 998 and it % 2 == 0, "A spread starts on an even page, from 2 to 998."

pub type Slots = Int where 1 <= it <= 12, "A spread has from 1 to 12 slots."

pub data Spread { title: Title, page: LeftPage, slots: Slots }

// Where a photo is. A spread is given by its id.
pub type Place = queue | spread(Text) | dropped

// Returns where a photo is that was seen on this spread, or with none, in the queue.
pub fn Place.of(spread_id: Text?) -> Place {
  if spread_id is some(id) { :spread(id) } else { :queue }
}

// What the staff have done with an offer. One that they haven't touched has these defaults.
// `moves` tells a photo that has stayed where it was put from one that has left and come back.
pub data Review { place: Place = :queue, is_handed_in: Bool = false, moves: Int = 0 }

pub fn Review.moved_to(self, place: Place) -> Review {
  Review { ..self, place, moves: @moves + Int(place != @place) }
}

// What someone on the staff has confirmed that a name means. A student is given by their id.
pub type Match = student(Text) | not_a_student

pub fn Match.of(student_id: Text?) -> Match {
  if student_id is some(id) { :student(id) } else { :not_a_student }
}

pub type SchoolName = Text where it.char_count() <= 80, "Keep the name to 80 characters."

pub type Directions = Text
  where not it.is_blank() and it.char_count() <= 400, "Say how, in up to 400 characters."

// What the public form says. Anyone can read this.
pub data School {
  name: SchoolName = "",
  how_to_hand_in: Directions =
    "Write the code on the back of the picture, and leave it at the school office.",
  is_open: Bool = true,
}

// The rows that the server saves. A form shows the message that follows each `where`.

pub type PersonName = Text
  where not it.is_blank() and it.char_count() <= 100, "Enter a name of up to 100 characters."

pub type Occasion = Text
  where not it.is_blank() and it.char_count() <= 200,
    "Describe the occasion in up to 200 characters."

pub type Contact = Text where it.char_count() <= 120, "Keep this to 120 characters."

// What a family sent, in their own words.
pub data Offer {
  occasion: Occasion,
  names: List<Text>,
  sender: PersonName,
  contact: Contact,
  sent_at: Moment,
}

pub type NamePart = Text
  where not it.is_blank() and it.char_count() <= 50, "Enter a name of up to 50 characters."

pub type Nickname = Text where it.char_count() <= 50, "Keep this to 50 characters."
pub type Grade = Int where 0 <= it <= 12, "Enter a grade from 1 to 12, or 0 for kindergarten."

// `goes_by` is empty unless the school knows them by another name.
pub data Student { first: NamePart, last: NamePart, grade: Grade, goes_by: Nickname = "" }

pub fn Student.name(self) -> Text { "{@first} {@last}" }

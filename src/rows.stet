// The rows that the server saves. A form shows the message that follows each `where`.

pub type PersonName = Text
  where not it.is_blank() and it.char_count() <= 100, "Enter a name of up to 100 characters."

pub type Occasion = Text
  where not it.is_blank() and it.char_count() <= 200,
    "Describe the occasion in up to 200 characters."

pub type Contact = Text where it.char_count() <= 120, "Keep this to 120 characters."

// What a family sent, in their own words.
pub data Offer {
  occasion: Occasion,
  names: List<Text>,
  sender: PersonName,
  contact: Contact,
  sent_at: Moment,
}

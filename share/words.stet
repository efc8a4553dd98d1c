// Phrases that several screens use.

pub fn grade(number: Int) -> Text {
  if number == 0 { "Kindergarten" } else { "Grade {number}" }
}

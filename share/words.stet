// Phrases that several screens use.

pub fn grade(number: Int) -> Text {
  if number == 0 { "Kindergarten" } else { "Grade {number}" }
}

pub fn grade_number(number: Int) -> Text {
  if number == 0 { "K" } else { "{number}" }
}

expect grade(0) == "Kindergarten" and grade(7) == "Grade 7" and grade_number(0) == "K"

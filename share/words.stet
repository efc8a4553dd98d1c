// Phrases that several screens use.

pub fn grade(number: Int) -> Text {
  if number == 0 { "Kindergarten" } else { "Grade {number}" }
}

pub fn grade_number(number: Int) -> Text {
  if number == 0 { "K" } else { "{number}" }
}

pub fn with_nickname(name: Str, goes_by: Str) -> Text {
  if goes_by.is_blank() { name } else { "{name} “{goes_by}”" }
}

pub fn pages(left_page: Int) -> Text { "pp. {left_page}–{left_page + 1}" }

pub fn signed(number: Int) -> Text {
  if number > 0 { "+{number}" } else if number < 0 { "−{-number}" } else { "0" }
}

pub fn room(free_slots: Int) -> Text {
  if free_slots == 0 { "Full" } else { "{free_slots.with_noun("slot", "slots")} left" }
}

expect grade(0) == "Kindergarten" and grade(7) == "Grade 7" and grade_number(0) == "K"

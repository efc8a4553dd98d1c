// Finds a student's exact first and last name among other words, as in "Back row: Jane Doe".
import ./name_words { exact_words }
import ./rows { Student }

// `students` has the positions of those who have each name, and `longest` counts a name's words.
pub type FullNames { students: Map<Text, List<Int>> = Map(), longest: Int = 0 }

pub fn FullNames.new(students: [Student]) -> FullNames {
  var names = FullNames {}
  for position, student in students {
    (first, last) = (exact_words(student.first), exact_words(student.last))
    if first.is_empty() or last.is_empty() { continue }
    names.students.get_or_insert((first + last).join(" "), []).push(position)
    names.longest = max(names.longest, first.size + last.size)
  }

  names
}

// Returns the positions of the students whose names are in the text.
pub fn FullNames.find_in(self, typed: Str) -> Set<Int> {
  words = exact_words(typed)
  var found = Set<Int>()
  for start in 0..words.size {
    for end in start + 2..=min(start + @longest, words.size) {
      for student in @students.get(words[start..end].join(" ")) else [] { _ = found.add(student) }
    }
  }

  found
}

// How well the book covers the roster, for the screens that show it.
import ../../src/roster { Listed }

pub type Standing = missing | once | covered

pub fn standing(student: Listed) -> Standing {
  match student.count {
    0 => :missing
    1 => :once
    else => :covered
  }
}

pub fn count_missing(students: [Listed]) -> Int { students.count(student => student.count == 0) }

pub data Class { key grade: Int, students: List<Listed> }

// Returns the grades that have any of these students, youngest first, and each by last name.
pub fn classes(students: [Listed]) -> List<Class> {
  by_name = students.sorted_by(it => (it.entry.student.last[..], it.entry.student.first[..]))
  grades = Set.of(students.map(it => it.entry.student.grade)).keys().sorted()
  grades.map(grade => Class {
    grade,
    students: by_name.filter(it => it.entry.student.grade == grade),
  })
}

// A photo's names at a glance. A dashed one is unconfirmed, and an orange one is a missing student.
import ../../share/words
import ../../src/photos { Name, StudentTag }

// Returns the student who has been confirmed for a name, or else those who fit it best.
pub fn students_for(name: Name) -> List<StudentTag> {
  match name.identity {
    :student(student) => [student]
    :open(suggestions) => suggestions.filter(it => it.is_best).map(it => it.student)
    :not_a_student => []
  }
}

// Two names may be the same student, who is then listed once.
pub fn confirmed_students(names: [Name]) -> List<StudentTag> {
  Set.of(names.filter(name => name.identity is :student(_)).flat_map(students_for)).keys()
}

pub fn student_ids(names: [Name]) -> Set<Text> {
  Set.of(names.flat_map(students_for).map(student => student.id))
}

pub view NameChips(names: [Name]) {
  <ul class="chips">
    for name in names {
      is_missing = students_for(name).any(student => student.count == 0)
      match name.identity {
        :student(student) => <li class="chip" class.missing={is_missing}>{student.name}</li>
        :open(_) => <li class="chip unconfirmed" class.missing={is_missing}>
          "{name.typed else ""}?"
        </li>
        :not_a_student => <li class="chip outsider">{name.typed else ""}</li>
      }
    }
  </ul>
}

// A student's name and grade, and how often they're in the book.
pub view StudentLabel(student: StudentTag) {
  <b>{student.name}</b>
  <span class="muted">" gr. {words.grade_number(student.grade)} "</span>
  if student.count == 0 {
    <span class="count missing">"missing"</span>
  } else {
    <span class="count">"in {student.count}"</span>
  }
}

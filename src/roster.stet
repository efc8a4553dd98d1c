// The students who attend the school. All of the staff read the roster, and the adviser keeps it.
import calls { Edit, Seen }
import server/backend { Staff, Tx }
import server/private_rows { Private }
import ./access
import ./class_list
import ./namesakes
import ./roles { Role }
import ./rows { Grade, NamePart, Nickname, Student }
import ./state { Matches, State, yearbook_staff }
import ./survey { Survey }

pub data Details { first: NamePart, last: NamePart, grade: Grade, goes_by: Nickname }
pub data Enrolled { key id: Text, student: Details }

pub fn Details.new(student: Student) -> Details {
  Student { first, last, grade, goes_by } = student
  Details { first, last, grade, goes_by }
}

// `name` tells them from any namesake. `pages` has the spreads that they're on. `offers` counts the
// waiting photos that would or might bring them in, so it's 0 unless they're missing.
// `is_unconfirmed` says that they may be in a placed photo whose name nobody has confirmed.
pub data Listed {
  entry: Enrolled,
  name: Text,
  count: Int,
  pages: List<Int>,
  offers: Int,
  is_unconfirmed: Bool,
}

export query list(staff: Staff, db: State) -> List<Listed> {
  // Nobody is left off the roster, where they'd never be seen to be missing.
  claim if succeeds {
    result.all_distinct(it => it.entry.id) and every id: Text {
      result.any(it => it.entry.id == id) == (db.students.row(id) is not none)
    }
  }

  claim if succeeds {
    every it in result {
      it.count == db.count_for(it.entry.id) and (it.count > 0) == db.is_in_book(it.entry.id)
    }
  }

  claim succeeds or staff.role < Role.editor.rank()

  survey = Survey(access.book(db, staff))
  (pages, offers) = (survey.pages_by_student(), survey.offers_by_student())
  unconfirmed = survey.awaiting_confirmation()
  survey.book.students.map((id, student) => Listed {
    entry: Enrolled { id, student: Details(student) },
    name: survey.names[id],
    count: survey.count(id),
    pages: pages.get(id)?.keys().sorted() else [],
    offers: offers.get(id) else 0,
    is_unconfirmed: unconfirmed.has(id),
  })
}

// A line is skipped if its student was on the roster already.
pub data Added { added: List<Details>, skipped: List<Details> }

export mutation add(staff: Staff, edit db: State, edit tx: Tx, lines: Text) -> Added {
  // A paste never changes or removes a student.
  claim every id: Text {
    old db.students.row(id) is none or identical(db.students.row(id), old db.students.row(id))
  }

  access.check_adviser(staff)
  listed = class_list.read(lines)
  if listed.is_empty() {
    fail calls.invalid("Enter at least one student.", field: "lines")
  }

  pairing = namesakes.pair(access.students(db, staff).values(), listed)
  for student in pairing.added {
    db.students.insert(tx.new_id(), Private(yearbook_staff, student))
  }

  Added { added: pairing.added.map(Details.new), skipped: pairing.skipped.map(Details.new) }
}

export mutation update(staff: Staff, edit db: State, id: Text, change: Edit<Details>) -> Details {
  access.check_adviser(staff)
  Details { first, last, grade, goes_by } = change.over(Details(access.student(db, staff, id)))
  student = Student { first, last, grade, goes_by }
  db.students.put(id, Private(yearbook_staff, student))
  Details(student)
}

// For a student who has left the school.
export mutation remove(staff: Staff, edit db: State, seen: Seen<Enrolled>) {
  // Nobody else's count changes.
  claim every code: Text, other: Text {
    other == seen.value.id or db.shows(code, other) == old db.shows(code, other)
  }

  access.check_adviser(staff)
  id = seen.value.id
  seen.check_unchanged(Enrolled { id, student: Details(access.student(db, staff, id)) })
  unmatch_everywhere(edit db.matches, id)
  db.students.remove(id)
}

fn unmatch_everywhere(edit matches: Matches, student_id: Text) {
  claim every key: (Text, Int) {
    was = (old matches).row(key)
    matches.row(key) == if was == some(:student(student_id)) { none } else { was }
  }

  keys = matches.all_with_key(it => it.student, student_id).keys()
  for done, key in keys {
    invariant every other: (Text, Int) {
      matches.row(other) == if keys[..done].has(other) { none } else { (old matches).row(other) }
    }

    matches.remove(key)
  }
}

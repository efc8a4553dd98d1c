// Students as a warning or a question lists them.
import ./namesakes
import ./rows { Student }

pub data NamedStudent { key id: Text, name: Text, grade: Int }

// Returns the students who have these ids, in the order of their names.
pub fn by_name(ids: [Text], students: Map<Text, Student>) -> List<NamedStudent> {
  claim every id: Text { result.any(it => it.id == id) == ids.has(id) }
  claim if ids.all_distinct(id => id) { result.all_distinct(it => it.id) }
  claim every it in result {
    students.get(it.id) is some(student)
      and it.name == namesakes.shown_name(student, students.values())
      and it.grade == student.grade
  }

  names = namesakes.shown_names(students)
  named = ids.map(id => NamedStudent { id, name: names[id], grade: students[id].grade })
  named.sorted_by(student => (student.name[..], student.id[..]))
}

// Whether `seen` has each of the `current` students once, and nobody else. Only their ids matter.
pub fn are_same(seen: [NamedStudent], current: [NamedStudent]) -> Bool {
  claim result
    == (seen.all_distinct(it => it.id) and every id: Text {
      seen.any(it => it.id == id) == current.any(it => it.id == id)
    })

  var unseen = Set.of(current.map(it => it.id))
  for done, student in seen {
    invariant seen[..done].all_distinct(it => it.id)
    invariant every id: Text {
      Int(unseen.has(id)) + Int(seen[..done].any(it => it.id == id))
        == Int(current.any(it => it.id == id))
    }

    if not unseen.swap_remove(student.id) { return false }
  }

  unseen.is_empty()
}

// Finds a student on the roster by typing.
import text_search
import widgets/combobox
import widgets/dialog
import ../../../src/photos { StudentTag }
import ../../../src/roster { Listed }
import ../name_chips { StudentLabel }

const max_listed = 50

// Missing students come first, since they're the ones to look for.
fn search(students: [Listed], typed: Str) -> List<StudentTag> {
  var found = List<StudentTag>()
  for listed in students {
    student = listed.entry.student
    name = listed.name
    if typed.split(' ').all(word => text_search.contains("{name} {student.goes_by}", word)) {
      found.push(StudentTag {
        id: listed.entry.id,
        name,
        grade: student.grade,
        count: listed.count,
      })
    }
  }

  found.sort_by(student => (student.count > 0, student.name[..]))
  found.truncate(max_listed)
  found
}

pub view StudentPicker(title: Str, students: [Listed], on.pick: Text, on.close) {
  var typed = ""

  // Only typing changes the list, so that another editor's work can't change whom Enter picks.
  var found = search(students, "")

  <dialog.Dialog class="picker" aria-label={title} on.close={on.close()}>
    <h2>{title}</h2>
    <combobox.Combobox
      aria-label="Search the roster"
      placeholder="Search the roster"
      autofocus
      text={@typed}
      options={@found}
      mode={:always_open}
      on.input={
        @typed = value
        @found = search(students, value)
      }
      on.pick={on.pick(value.id)}
    >
      view row(student) { <StudentLabel student={student}/> }
    </combobox.Combobox>
  </dialog.Dialog>
}

// Draws the dialog that the desk is asking in, if any.
import ../../../src/roster { Listed }
import ./desk
import ./student_picker { StudentPicker }

pub view Questions(cursor: desk.desk, students: [Listed]) {
  match cursor.question {
    none => {}
    some(:who_is(code, name)) => <StudentPicker
      title="Who is “{name.typed else ""}”?"
      students={students}
      on.pick={cursor.confirm(code, name.position, value)}
      on.close={cursor.ask(none)}
    />
    some(:who_else(code)) => <StudentPicker
      title="Who else is in the picture?"
      students={students}
      on.pick={cursor.add_student(code, value)}
      on.close={cursor.ask(none)}
    />
  }
}

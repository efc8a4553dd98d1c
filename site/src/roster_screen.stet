// Every student, in a table to search and sort.
import fields
import icons { Icon }
import extra/data_table
import ../../share/words
import ../../src/account
import ../../src/roster { Listed }
import ./roster_dialogs { AddStudents, EditStudent }
import ./shell { Shell }

data Line { id: Text, first: Text, last: Text, goes_by: Text, grade: Int, count: Int }
Line is fields.Fields

fn line_for(listed: Listed) -> Line {
  student = listed.entry.student
  Line {
    id: listed.entry.id,
    first: student.first,
    last: student.last,
    goes_by: student.goes_by,
    grade: student.grade,
    count: listed.count,
  }
}

view RosterScreen() at "/roster" in Shell {
  live me = await Server.account.me()
  live students = await Server.roster.list()
  var is_adding = false
  var edited_id: Text? = none

  <title>"Roster"</title>
  <main class="flow">
    <header>
      <hgroup><h1>"Roster"</h1><p>{@students.size.with_noun("student", "students")}</p></hgroup>
      if @me.is_adviser {
        <button class="primary" on.click={@is_adding = true}>
          <Icon name={icons.plus}/>"Add students"
        </button>
      }
    </header>
    <RosterTable students={@students} may_edit={@me.is_adviser} on.edit={@edited_id = value}/>
    if @is_adding { <AddStudents on.close={@is_adding = false}/> }
    if @students.map(it => it.entry).first_where(entry => entry.id == @edited_id) is some(entry) {
      <EditStudent entry={entry} key={entry.id} on.close={@edited_id = none}/>
    }
  </main>
}

view RosterTable(students: [Listed], may_edit: Bool, on.edit: Text) {
  live grades = Set.of(students.map(it => it.entry.student.grade)).keys().sorted()
  live grade_options =
    @grades.map(it => data_table.FilterOption { value: "{it}", label: words.grade(it) })
  live columns = [
    data_table.column("last", "Student", also_shows: ["first", "goes_by"]),
    data_table.column("grade", "Grade", options: @grade_options),
    data_table.column("count", "Appearances"),
    data_table.actions_column("Edit"),
  ]
  live table =
    data_table.table(students.map(line_for), line => line.id, @columns, default_sort: "last")

  <data_table.DataTable table={@table} label="Students" empty="Nobody is on the roster yet.">
    view cell(line, field) {
      match field {
        "last" => {
          <b>"{line.first} {line.last}"</b>
          if not line.goes_by.is_empty() { <span class="muted">" “{line.goes_by}”"</span> }
        }
        "actions" => if may_edit {
          <button
            class="ghost icon small"
            aria-label="Edit {line.first} {line.last}"
            on.click={on.edit(line.id)}
          >
            <Icon name={icons.pencil}/>
          </button>
        }
        else => "{@table.cell_text(line, field)}"
      }
    }
  </data_table.DataTable>
}

// Every student and how often they're in the book, as a wall of tiles and as a table.
import browser
import csv
import fields
import icons { Icon }
import extra/data_table
import ../../share/words
import ../../src/account
import ../../src/roster { Listed }
import ./class_wall { ClassWall }
import ./coverage
import ./paste_reports { PasteReports }
import ./roster_dialogs { AddStudents, EditStudent }
import ./shell { Shell }

data Line {
  id: Text,
  name: Text,
  first: Text,
  last: Text,
  goes_by: Text,
  grade: Int,
  count: Int,
  standing: coverage.Standing,
  pages: Text,
  offers: Int,
  is_unconfirmed: Bool,
}

Line is fields.Fields

fn line_for(listed: Listed) -> Line {
  student = listed.entry.student
  Line {
    id: listed.entry.id,
    name: listed.name,
    first: student.first,
    last: student.last,
    goes_by: student.goes_by,
    grade: student.grade,
    count: listed.count,
    standing: coverage.standing(listed),
    pages: listed.pages.map(page => "{page}–{page + 1}").join(", "),
    offers: listed.offers,
    is_unconfirmed: listed.is_unconfirmed,
  }
}

view RosterScreen() at "/roster" in Shell {
  live me = await Server.account.me()
  live students = await Server.roster.list()
  var is_adding = false
  var edited_id: Text? = none

  <title>"Roster"</title>
  <main class="flow">
    <header>
      <hgroup>
        <h1>"Roster"</h1>
        <p>
          "{coverage.count_missing(@students)} of {@students.size.with_noun("student", "students")} missing"
        </p>
      </hgroup>
      if @me.is_adviser {
        <button class="primary" on.click={@is_adding = true}>
          <Icon name={icons.plus}/>"Add students"
        </button>
      }
    </header>
    <PasteReports/>
    if not @students.is_empty() { <div><ClassWall students={@students}/></div> }
    <RosterTable students={@students} may_edit={@me.is_adviser} on.edit={@edited_id = value}/>
    if @is_adding { <AddStudents on.close={@is_adding = false}/> }
    if @students.first_where(it => it.entry.id == @edited_id) is some(edited) {
      <EditStudent
        entry={edited.entry}
        name={edited.name}
        key={edited.entry.id}
        on.close={@edited_id = none}
      />
    }
  </main>
}

const standing_options = [
  data_table.FilterOption { value: "missing", label: "Missing" },
  data_table.FilterOption { value: "once", label: "Just once" },
  data_table.FilterOption { value: "covered", label: "Twice or more" },
]

// This serves as a list for the photographers, or as a start on the book's index.
fn spreadsheet(lines: [Line]) -> Text {
  var sheet = csv.Writer.for_people(',', [:words, :words, :general, :general, :words])
  sheet.write_row(["Last name", "First name", "Grade", "Photos", "Pages"])
  for line in lines {
    sheet.write_row([line.last, line.first, "{line.grade}", "{line.count}", line.pages])
  }

  "\u{feff}{sheet.take_text()}"  // Excel needs this mark to read accents.
}

view RosterTable(students: [Listed], may_edit: Bool, on.edit: Text) {
  live grades = Set.of(students.map(it => it.entry.student.grade)).keys().sorted()
  live grade_options =
    @grades.map(it => data_table.FilterOption { value: "{it}", label: words.grade(it) })
  live columns = [
    data_table.column("last", "Student", also_shows: ["first", "goes_by"]),
    data_table.column("grade", "Grade", options: @grade_options),
    data_table.column("count", "Photos"),
    data_table.column("standing", "In the book", options: standing_options, hidden: true),
    data_table.column("pages", "Pages", sortable: false, searchable: false),
    data_table.column("offers", "Offers waiting"),
    data_table.actions_column("Edit"),
  ]
  live table =
    data_table.table(students.map(line_for), line => line.id, @columns, default_sort: "last")

  <data_table.DataTable table={@table} label="Students" empty="Nobody is on the roster yet.">
    view buttons() {
      <button on.click={Files.download(File([spreadsheet(@table.matching_rows())], "roster.csv"))}>
        <Icon name={icons.download}/>"Download"
      </button>
    }
    view cell(line, field) {
      match field {
        "last" => {
          <b>"{line.first} {line.last}"</b>
          if not line.goes_by.is_empty() { <span class="muted">" “{line.goes_by}”"</span> }
        }
        "count" => if line.count == 0 {
          <span class="count missing">"missing"</span>
        } else {
          "{line.count}"
        }
        "offers" => if line.count == 0 and line.is_unconfirmed {
          <a href="/review?pile=placed&student={line.id}">"placed, to confirm"</a>
        } else if line.offers > 0 {
          <a href="/review?student={line.id}">{line.offers.with_noun("offer", "offers")}</a>
        } else if line.count == 0 {
          <span class="muted">"none yet"</span>
        }
        "actions" => if may_edit {
          <button
            class="ghost icon small"
            aria-label="Edit {line.name}"
            on.click={on.edit(line.id)}
          >
            <Icon name={icons.pencil}/>
          </button>
        }
        else => "{@table.cell_text(line, field)}"
      }
    }
  </data_table.DataTable>
}

// Reads a list of students that the adviser has typed, or pasted from a spreadsheet.
import calls
import csv
import unicode
import ./rows { Grade, NamePart, Nickname, Student }

// Each line has a first name, a last name, a grade, and perhaps a nickname. One bad line refuses
// the whole list, since a student who was left out would never show up as missing.
pub fn read(text: Str) -> List<Student> {
  var students = List<Student>()
  for index, line in text.lines() {
    if line.is_blank() { continue }
    cells = cells_of(line)
    if students.is_empty() and is_heading(cells) { continue }
    student = student_from(cells) else fail calls.invalid(
      "Line {index + 1} should have a first name, a last name and a grade from K to 12, as in “Jane, Doe, 7”.",
      field: "lines",
    )

    students.push(student)
  }

  students
}

fn cells_of(line: Str) -> List<Text> {
  rows = csv.rows(line, if line.has('\t') { '\t' } else { ',' }) catch _ { return [] }
  rows.flat_map(row => row.map(cell => Text(unicode.trim(cell))))
}

// A heading has to name the columns in their order, so that no student's line can pass for one.
fn is_heading(cells: [Text]) -> Bool {
  [first, last, grade, ..] = cells.map(cell => column_title(cell)) else return false
  first is "first" | "given" | "fore"
    and last is "last" | "family" | "sur"
    and grade.starts_with("grade")
}

// Returns "first" for "Student First Name" or "first_name".
fn column_title(cell: Str) -> Text {
  var title = cell.lower_ascii()
  for padding in ["student", "name", " ", "_"] { title = title.replace(padding, "") }
  title
}

fn student_from(cells: [Text]) -> Student? {
  if not (3 <= cells.size <= 4) { return none }
  Student {
    first: try NamePart.of(cells[0]),
    last: try NamePart.of(cells[1]),
    grade: if cells[2] is "K" | "k" { 0 } else { try Grade.of(try cells[2].to_int()) },
    goes_by: try Nickname.of(cells.get(3) else ""),
  }
}

test "a list may have a heading, blank lines, tabs, quotes and nicknames" {
  expect read("First,Last,Grade\n\nAda, Okafor, 7\r\nJo\tKing, Jr.\tK\tJJ\nAl,\"Ng, III\",12,") == [
    Student { first: "Ada", last: "Okafor", grade: 7 },
    Student { first: "Jo", last: "King, Jr.", grade: 0, goes_by: "JJ" },
    Student { first: "Al", last: "Ng, III", grade: 12 },
  ]
}

test "a bad line is refused by its number" {
  bad = each("Bo Li 7", "Bo, Li, 13", "Bo, , 7", "Bo, Li, 7, B, extra", "Bo, \"Li, 7")
  expect read("Ada, Okafor, 7\n\n{bad}") fails e and e.message.starts_with("Line 3 ")
}

test "a student whose grade is spelled out isn't taken for a heading" {
  expect read("Ada, Okafor, Grade 7\nBo, Li, K") fails e and e.message.starts_with("Line 1 ")
}

test "a list is refused, or else has every line's student" (lines: List<(u8, u8)>) {
  names = ["Ada,Okafor", "Given,Lastra", "First,Li", "Bo,Last"]
  grades = ["7", "K", "12", "Grade 7", "grade K", "Grade seven"]
  listed = lines.map(line => Text(names[Int(line.0) % names.size]))
  var text = ""
  for i, line in lines {
    text.add("{listed[i]},{grades[Int(line.1) % grades.size]}\n")
  }

  students = read(text) catch _ {
    expect text.lower_ascii().contains("grade")
    return
  }

  expect students.map(it => "{it.first},{it.last}") == listed
}

test "a list with a heading is read only if its columns are in the order that's expected" {
  columns = [("First name", "Ada"), ("LAST_NAME", "Okafor"), ("Homeroom", "B12")]
  (left, right) = (columns[each(0..3)], columns[each(0..3)])
  text = "{left.0},{right.0},Grade level\n{left.1},{right.1},7"
  if left.1 == "Ada" and right.1 == "Okafor" {
    expect read(text) == [Student { first: "Ada", last: "Okafor", grade: 7 }]
  } else {
    expect read(text) fails e and e.message.starts_with("Line 1 ")
  }
}

// Who each class list added and skipped. The adviser's tab keeps that until she dismisses it.
import json { Json }
import storage
import ../../share/words
import ../../src/roster { Added, Details }

data Line { name: Text, grade: Int }
data Report { added: List<Line>, skipped: List<Line> }

Line is Json
Report is Json

// The newest is first. Signing out erases this area, so no name is left for the next person.
live reports = storage.slot("paste_reports", List<Report>(), area: :session)

pub fn keep(outcome: Added) {
  report = Report { added: outcome.added.map(line_for), skipped: outcome.skipped.map(line_for) }
  @reports.change(all => all.insert(0, report))
}

fn line_for(student: Details) -> Line {
  name = words.with_nickname("{student.first} {student.last}", student.goes_by)
  Line { name, grade: student.grade }
}

pub view PasteReports() {
  // Counting from the oldest keeps a double click from dismissing the next report too.
  for at, report in @reports.value key @reports.value.size - at {
    <div class="card report" role="status">
      <div class="added">
        <h2>"Added {report.added.size.with_noun("student", "students")}"</h2>
        <Lines lines={report.added}/>
      </div>
      if not report.skipped.is_empty() {
        <div class="skipped">
          <h2>"Skipped {report.skipped.size.with_commas()} already on the roster"</h2>
          <Lines lines={report.skipped}/>
        </div>
      }
      <button class="small" on.click={@reports.change(all => { _ = all.remove(at) })}>
        "Dismiss"
      </button>
    </div>
  }
}

// The list scrolls, so Tab stops at it.
view Lines(lines: [Line]) {
  if lines.is_empty() { return }

  <ul tabindex="0">
    for at, line in lines key at {
      <li>"{line.name} " <small class="muted">{words.grade(line.grade)}</small></li>
    }
  </ul>
}

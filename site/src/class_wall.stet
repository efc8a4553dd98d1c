// A tile for each student, by grade, in which the gaps are those who are missing.
import ../../share/words
import ../../src/roster { Listed }
import ./coverage

// In a larger school the tiles are too small for initials.
const max_large_tiles = 240

pub view ClassWall(students: [Listed]) {
  <div class="wall" class.dense={students.size > max_large_tiles}>
    for group in coverage.classes(students) {
      <div class="card">
        <header>
          <h2>{words.grade(group.grade)}</h2>
          <p>"{coverage.count_missing(group.students)} of {group.students.size} missing"</p>
        </header>
        // The table says all of this too, so a screen reader can skip it.
        <div class="tiles" aria-hidden="true">
          for student in group.students key student.entry.id {
            <span class="tile {coverage.standing(student).name}" title={student.name}>
              {initials(student)}
            </span>
          }
        </div>
      </div>
    }
  </div>
  <p class="key-line" aria-hidden="true">
    <span class="tile missing"></span> "Only in their portrait"
    <span class="tile once"></span> "In one photo"
    <span class="tile covered"></span> "In two or more"
  </p>
}

fn initials(listed: Listed) -> Text {
  first_letter(listed.entry.student.first) + first_letter(listed.entry.student.last)
}

fn first_letter(name: Str) -> Text {
  for letter in name.trim().chars { return "{letter}" }
  ""
}

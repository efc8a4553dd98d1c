// The roster beside the table. Choosing a student narrows the table to their photos.
import ../../../share/words
import ../../../src/roster { Listed }
import ../coverage

table Filter | label: Str  | when_empty: Str {
  missing    | "Missing"   | "Nobody is missing. Every student is in the book."
  once       | "Just once" | "Nobody is in just one photo."
  everyone   | "All"       | "Nobody is on the roster yet."
}

fn passes(student: Listed, filter: Filter) -> Bool {
  match filter {
    :missing => student.count == 0
    :once => student.count == 1
    :everyone => true
  }
}

// `in_photo` has the ids of those who are, or seem to be, in the cursor's photo.
pub view RosterPane(students: [Listed], in_photo: Set<Text>, edit chosen_id: Text) {
  var filter = Filter.missing
  live missing = coverage.count_missing(students)
  live classes = coverage.classes(students.filter(student => passes(student, @filter)))

  <aside aria-label="Roster">
    <div class="tally" class.done={@missing == 0}>
      <h2><b>{@missing}</b> " of {students.size} still missing"</h2>
      <progress
        aria-label="Students in the book"
        max={students.size}
        value={students.size - @missing}
      ></progress>
      <div class="segmented">
        for choice in Filter.all {
          <button class="small" aria-pressed={choice == @filter} on.click={@filter = choice}>
            "{choice.label} {students.count(student => passes(student, choice))}"
          </button>
        }
      </div>
    </div>
    <div class="classes">
      for group in @classes {
        <h3>{words.grade(group.grade)}</h3>
        <ul>
          for student in group.students key student.entry.id row_height 24 {
            id = student.entry.id
            <li>
              <StudentButton
                student={student}
                is_in_photo={in_photo.has(id)}
                aria-pressed={id == @chosen_id}
                on.click={@chosen_id = if id == @chosen_id { "" } else { id }}
              />
            </li>
          }
        </ul>
      }
      if @classes.is_empty() { <p class="empty">{@filter.when_empty}</p> }
    </div>
  </aside>
}

view StudentButton(student: Listed, is_in_photo: Bool, ...button) {
  <button class="plain student {coverage.standing(student).name}" class.in-photo={is_in_photo} ...>
    <span class="name">{student.name}</span>
    " "
    if student.count > 0 {
      <small>"in {student.count}"</small>
    } else if student.is_unconfirmed {
      <small class="to-confirm">"placed, to confirm"</small>
    } else if student.offers == 0 {
      <small class="no-offers">"no offers"</small>
    } else {
      <small>{student.offers.with_noun("offer", "offers")}</small>
    }
  </button>
}

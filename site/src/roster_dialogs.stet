// The adviser's forms for the roster.
import calls
import editing { Draft }
import widgets/dialog
import ../../src/roster { Enrolled }
import ./layout { Field }
import ./paste_reports

pub view AddStudents(on.close) {
  <dialog.Dialog aria-label="Add students" on.close={on.close()}>
    <form
      data-never-store=""
      on.submit={
        paste_reports.keep(await Server.roster.add(form))
        on.close()
      }
    >
      <h2>"Add students"</h2>
      <p class="muted">
        "Give each a line with their first name, last name, grade, and any name that they go by. You can paste those columns from a spreadsheet."
      </p>
      <div>
        <textarea
          name="lines"
          aria-label="Students"
          rows="8"
          placeholder="Jane, Doe, 7\nJohn, Roe, 8, Buddy"
          autofocus
        ></textarea>
      </div>
      <footer>
        <button type="button" on.click={on.close()}>"Cancel"</button>
        <button class="primary">"Add to the roster"</button>
      </footer>
    </form>
  </dialog.Dialog>
}

pub view EditStudent(entry: Enrolled, name: Text, on.close) {
  var draft = Draft.of(entry.student)
  live decision = calls.deciding_on(entry)

  fn remove() {
    question = "Take {name} off the roster?"
    detail = "Any names that were matched to them go back to being unmatched."
    if await dialog.confirm(
      question,
      detail: detail,
      accept: "Take them off",
      is_destructive: true,
    ) {
      await Server.roster.remove(@decision.seen)
    }
  }

  <dialog.Dialog aria-label="Edit a student" on.close={on.close()}>
    <form
      edits={edit @draft}
      key={entry.id}
      data-never-store=""
      on.submit={
        await Server.roster.update(entry.id, form)
        on.close()
      }
    >
      <h2>"Edit a student"</h2>
      <div class="pair">
        <Field label="First name" value={edit @draft.first} autofocus/>
        <Field label="Last name" value={edit @draft.last}/>
        <Field label="Goes by" value={edit @draft.goes_by}/>
        <Field label="Grade" inputmode="numeric" value={edit @draft.grade}/>
      </div>
      <footer>
        <button type="button" class="ghost danger apart" on.click={await remove()}>
          "Left the school"
        </button>
        <button type="button" on.click={on.close()}>"Cancel"</button>
        <button class="primary">"Save"</button>
      </footer>
    </form>
  </dialog.Dialog>
}

// The adviser's settings. For anyone else a query is refused, and they get the error page.
import calls
import editing { Draft }
import widgets/dialog
import widgets/toasts
import ../../src/families { Notice }
import ../../src/school { Contents }
import ./layout { Field }
import ./shell { Shell }

view SettingsScreen() at "/settings" in Shell {
  live notice = await Server.families.notice()
  live contents = await Server.school.contents()

  <title>"Settings"</title>
  <main class="flow narrow">
    <h1>"Settings"</h1>
    <NoticeForm notice={@notice}/>
    <DeleteDropped codes={@contents.dropped}/>
    <StartOver contents={@contents}/>
  </main>
}

view NoticeForm(notice: Notice) {
  var draft = Draft.of(notice)

  <form
    class="card"
    edits={edit @draft}
    key={1}
    on.submit={
      await Server.school.update(form)
      toasts.show("The public form has been updated.", kind: :success)
    }
  >
    <hgroup>
      <h2>"The public form"</h2>
      <p>"Anyone can read this, on " <a href="/">"the front page"</a> "."</p>
    </hgroup>
    <Field label="School name" value={edit @draft.name}/>
    <div>
      <label>
        "How to hand in a picture" <textarea rows="3" value={edit @draft.how_to_hand_in}></textarea>
      </label>
    </div>
    <label>
      <input type="checkbox" role="switch" checked={edit @draft.is_open}/> "Take new offers"
    </label>
    <footer><button class="primary">"Save"</button></footer>
  </form>
}

view DeleteDropped(codes: List<Text>) {
  live decision = calls.deciding_on(codes)
  live offers = codes.size.with_noun("dropped offer", "dropped offers")

  <div class="card stack">
    <h2>"Delete dropped offers"</h2>
    <p class="muted">"A dropped offer can be restored until it's deleted here."</p>
    <button
      class="apart"
      disabled={codes.is_empty()}
      on.click={
        if await dialog.confirm(
          "Delete {@offers} for good?",
          accept: "Delete",
          is_destructive: true,
        ) {
          await Server.school.delete_dropped(@decision.seen)
        }
      }
    >
      "Delete {@offers}"
    </button>
  </div>
}

view StartOver(contents: Contents) {
  live decision = calls.deciding_on(contents)

  fn start_over() {
    students = contents.students.with_noun("student", "students")
    offers = contents.offers.with_noun("offer", "offers")
    spreads = contents.spreads.with_noun("spread", "spreads")
    detail = "This deletes {students}, {offers} and {spreads}. It can't be undone."
    if await dialog.confirm(
      "Start over?",
      detail: detail,
      accept: "Delete it all",
      is_destructive: true,
    ) {
      await Server.school.start_over(@decision.seen)
      toasts.show("The book is empty.")
    }
  }

  <div class="card stack">
    <h2>"Start over"</h2>
    <p class="muted">
      "Clear out the sample school, or last year's book. The staff's accounts stay."
    </p>
    <button class="danger apart" on.click={await start_over()}>"Empty the book"</button>
  </div>
}

// The adviser's forms for the spreads.
import editing { Draft }
import widgets/dialog
import ../../src/spreads { Planned }
import ./layout { Field }
import ./warning_dialog { WarningDialog }

pub view NewSpread(page: Int, on.close) {
  <dialog.Dialog aria-label="Add a spread" on.close={on.close()}>
    <form
      on.submit={
        // allow(unchecked-edit): The page number is only a suggestion, and nothing is replaced.
        _ = await Server.spreads.add(form)
        on.close()
      }
    >
      <h2>"Add a spread"</h2>
      <Field label="Title" name="title" autofocus/>
      <div class="pair">
        <Field label="Left page" name="page" inputmode="numeric" value="{page}"/>
        <Field label="Photo slots" name="slots" inputmode="numeric" value="4"/>
      </div>
      <footer>
        <button type="button" on.click={on.close()}>"Cancel"</button>
        <button class="primary">"Add it"</button>
      </footer>
    </form>
  </dialog.Dialog>
}

pub view SpreadEditor(spread: Planned, on.close) {
  var draft = Draft.of(spread.plan)

  <dialog.Dialog aria-label="Edit a spread" on.close={on.close()}>
    <form
      edits={edit @draft}
      key={spread.id}
      on.submit={
        await Server.spreads.update(spread.id, form)
        on.close()
      }
    >
      <h2>"Edit a spread"</h2>
      <Field label="Title" value={edit @draft.title} autofocus/>
      <div class="pair">
        <Field label="Left page" inputmode="numeric" value={edit @draft.page}/>
        <Field label="Photo slots" inputmode="numeric" value={edit @draft.slots}/>
      </div>
      <footer>
        <button type="button" on.click={on.close()}>"Cancel"</button>
        <button class="primary">"Save"</button>
      </footer>
    </form>
  </dialog.Dialog>
}

pub view CutSpread(spread: Planned, on.close) {
  <WarningDialog
    removal={:cut(spread.id)}
    title="Cut “{spread.plan.title}”?"
    accept="Cut it"
    on.done={on.close()}
    on.close={on.close()}
  >
    if spread.filled > 0 {
      <p>"Its {spread.filled.with_noun("photo", "photos")} would go back to the queue."</p>
    }
  </WarningDialog>
}

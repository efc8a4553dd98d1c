// Chooses the spread for a photo. Its free slots follow what the other editors are doing.
import text_search
import widgets/combobox
import widgets/dialog
import ../../../share/words
import ../../../src/photos { OfferedPhoto }
import ../../../src/placing
import ../../../src/spreads { Planned }

pub view SpreadPicker(photo: OfferedPhoto, spreads: [Planned], on.placed: Planned, on.close) {
  var typed = ""
  var refusal: Text? = none
  live others = spreads.filter(spread => spread.id != photo.spread?.id)
  live found = @others.filter(it => text_search.contains("{it.plan.title} {it.plan.page}", @typed))
  live unconfirmed = photo.names.count(name => name.identity is :open(_))

  action place(spread: Planned) {
    skip if running

    await Server.placing.place(photo.code, photo.spread?.id, spread.id) catch error {
      @refusal = error.message
      return
    }

    await on.placed(spread)
  }

  <dialog.Dialog class="picker" aria-label="Choose a spread" on.close={on.close()}>
    <h2>"Where does “{photo.occasion}” go?"</h2>
    if @refusal is some(reason) {
      <p class="alert danger" role="alert">{reason}</p>
    } else if @unconfirmed > 0 {
      <p class="alert warning">
        "{@unconfirmed.with_noun("name", "names")} won't count until confirmed."
      </p>
    }
    if spreads.is_empty() { <p>"The adviser hasn't added any spreads yet."</p> }
    <combobox.Combobox
      aria-label="Search the spreads"
      placeholder="Type a title or a page"
      autofocus
      text={@typed}
      options={@found}
      disabled={@found.filter(spread => spread.filled >= spread.plan.slots)}
      mode={:always_open}
      on.input={@typed = value}
      on.pick={place(value)}
    >
      view row(spread) {
        <b>{spread.plan.title}</b>
        <span class="muted apart">" {words.pages(spread.plan.page)} "</span>
        <span>{words.room(spread.plan.slots - spread.filled)}</span>
      }
    </combobox.Combobox>
  </dialog.Dialog>
}

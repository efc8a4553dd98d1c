// The review desk: a table of offers, with the chosen one's names below it and the roster beside
// it.
import browser
import icons { Icon }
import extra/data_table
import widgets/shortcuts
import widgets/tabs
import widgets/toasts
import ../../../src/account
import ../../../src/moves { Move }
import ../../../src/photos { OfferedPhoto, Pile }
import ../../../src/roster { Listed }
import ../../../src/spreads
import ../name_chips
import ../shell { Shell }
import ./asking
import ./changes
import ./cursor
import ./keyboard
import ./keys { Action, Key, KeysHelp }
import ./offer_table { OfferTable }
import ./photo_panel { PhotoPanel }
import ./picking { PickBar }
import ./questions { Questions }
import ./roster_pane { RosterPane }
import ./welcome { Welcome }

// `student` is the id of one whose photos are wanted, and `photo` the code of one to start on.
view ReviewScreen(
  edit pile: Pile = :queue,
  edit student: Text = "",
  photo: Text? = none,
) at "/review" in Shell {
  live me = await Server.account.me()
  live photos = await Server.photos.list()
  live students = await Server.roster.list()
  live spreads = await Server.spreads.list()

  live wanted = @students.first_where(it => it.entry.id == @student)
  live narrowed =
    @photos.filter(it => @wanted is none or name_chips.student_ids(it.names).has(@student))
  live lines = @narrowed.filter(it => it.pile == @pile).map(offer_table.line_for)
  live columns = offer_table.columns_for(@pile)
  live table = data_table.table(@lines, line => line.code, @columns, is_paged: false)
  live listed = @table.matching_rows().map(line => line.code)
  live filters = "{@pile.name} {@student} {@table.shown_query.search}"

  live cursor = cursor.cursor(@photos, @listed, @filters, photo)
  live asking = asking.asking(on.begin: @changes.cancel_waiting_undo())
  live changes = changes.changes(@cursor, @asking, on.undone: show_undone(value))
  live picked = picking.picks(@photos, @listed)
  live commands = keys.commands(@cursor.photo, @cursor.name, @pile, not @picked.codes.is_empty())
  live keyboard = keyboard.keyboard(@commands, @changes.saving, on.run: run(value))
  var opened: Action? = none

  // Every command ends here, whether it came from a key or from the palette.
  fn run(chosen: Action) {
    (current, named) = (copy @cursor.photo, copy @cursor.name)
    match chosen {
      :step_photo(by) => @cursor.step_photo(by)
      :step_name(by) => @cursor.step_name(by)
      :confirm(student_id) => if (current, named) is (some(it), some(name)) {
        @changes.confirm(it.code, name.position, student_id)
      }
      :find => if (current, named) is (some(it), some(name)) { @asking.ask(:who_is(it.code, name)) }
      :unmatch => if (current, named) is (some(it), some(name)) { @changes.unmatch(it.code, name) }
      :add_student => if current is some(it) { @asking.ask(:who_else(it.code)) }
      :place => if current is some(it) { @asking.ask(:which_spread(it)) }
      :swap => if current is some(it) { @asking.ask(:which_photo(it)) }
      :drop => if current is some(it) { @asking.ask(:drop(it)) }
      :send_back => if current is some(it) { @changes.send_back(it) }
      :undo => @changes.undo()
      :toggle_handed_in => if current is some(it) { @changes.toggle_handed_in(it) }
      :toggle_picked => if current is some(it) { @picked.toggle(it) }
      :pick_listed => @picked.pick_listed()
      :unpick_all => @picked.clear()
      :drop_picked => @asking.ask(:drop_picked(@picked.codes))
      :show(wanted) => @pile = wanted
      :search => Window.focus_match(".toolbar input", 0)
      :palette | :help => @opened = chosen
    }
  }

  // Puts the cursor on the photo, and clears just what would hide it.
  fn show_undone(move: Move) {
    (its_pile, whereabouts): (Pile, Text) = match move.from {
      :queue => (:queue, "in the queue")
      :spread(id) =>
        (:placed, "on {@spreads.first_where(it => it.id == id)?.plan.title else "its spread"}")
      :dropped => (:dropped, "with the dropped photos")
    }

    toasts.show("Undone. “{move.occasion}” is back {whereabouts}.", kind: :success)

    // The reviewer has gone on without waiting for the answer, and their dialog needs the cursor.
    if @asking.question is not none { return }

    @pile = its_pile
    if not @narrowed.any(it => it.code == move.code) { @student = "" }
    if not @listed.has(move.code) { @table.show(@table.shown_query.with_search("")) }
    @cursor.select(move.code)
  }

  <main
    class="desk"
    id="desk"
    tabindex="-1"
    autofocus
    on.mount={document.on_keydown(key => @keyboard.overhear(key), capture: true)}
    on.keydown={@keyboard.hear(event)}
  >
    <title>"Review"</title>
    <h1 class="sr-only">"Review"</h1>
    <div class="workbench">
      if @students.is_empty() { <Welcome is_adviser={@me.is_adviser}/> }
      <div class="toolbar">
        <PileTabs photos={@narrowed} pile={edit @pile}/>
        if @wanted is some(chosen) {
          <button class="small" aria-label="Show everyone's photos" on.click={@student = ""}>
            "With {chosen.name}"<Icon name={icons.x}/>
          </button>
        }
        if @pile is :queue and not @listed.is_empty() {
          <button class="ghost small" on.click={run(:pick_listed)}>
            "Pick all {@listed.size.with_commas()}"<Key letter="⇧x"/>
          </button>
        }
        <data_table.Search table={@table} label="Search offers"/>
      </div>
      <tabs.Panel id="piles" class="offers">
        <OfferTable
          table={@table}
          photos={@photos}
          pile={@pile}
          is_narrowed={@wanted is not none}
          cursor={@cursor}
          picked={@picked}
        />
      </tabs.Panel>
      <PickBar picked={@picked} asking={@asking}/>
      if @cursor.photo is some(chosen) {
        <PhotoPanel
          photo={chosen}
          cursor={@cursor}
          asking={@asking}
          changes={@changes}
          on.help={run(:help)}
        />
      }
    </div>
    if not @students.is_empty() {
      <RosterPane
        students={@students}
        in_photo={name_chips.student_ids(@cursor.photo?.names else [])}
        chosen_id={edit @student}
      />
    }
    <Questions
      asking={@asking}
      changes={@changes}
      picked={@picked}
      photos={@photos}
      students={@students}
      spreads={@spreads}
    />
    if @opened is some(:help) {
      <KeysHelp commands={@commands} on.close={@opened = none}/>
    }
    if @opened is some(:palette) {
      <shortcuts.Palette commands={@commands} on.run={run(value)} on.close={@opened = none}/>
    }
  </main>
}

table pile_title(pile: Pile) -> Str {
  :queue   => "Queue"
  :placed  => "Placed"
  :dropped => "Dropped"
}

view PileTabs(photos: [OfferedPhoto], edit pile: Pile) {
  <tabs.Tabs
    id="piles"
    aria-label="Offers"
    items={Pile.all}
    selected={@pile}
    on.select={@pile = value}
  >
    view label(tab) {
      "{pile_title(tab)} " <span class="badge">{photos.count(it => it.pile == tab)}</span>
    }
  </tabs.Tabs>
}

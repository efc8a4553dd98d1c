// The review desk: a table of offers, with the chosen one's names below it.
import extra/data_table
import widgets/tabs
import ../../../src/account
import ../../../src/photos { OfferedPhoto, Pile }
import ../../../src/roster { Listed }
import ../../../src/spreads
import ../shell { Shell }
import ./desk
import ./offer_table { OfferTable }
import ./photo_panel { PhotoPanel }
import ./questions { Questions }
import ./welcome { Welcome }

view ReviewScreen(edit pile: Pile = :queue, photo: Text? = none) at "/review" in Shell {
  live me = await Server.account.me()
  live photos = await Server.photos.list()
  live students = await Server.roster.list()
  live spreads = await Server.spreads.list()

  live lines = @photos.filter(it => it.pile == @pile).map(offer_table.line_for)
  live columns = offer_table.columns_for(@pile)
  live table = data_table.table(@lines, line => line.code, @columns, is_paged: false)
  live listed = @table.matching_rows().map(line => line.code)
  live cursor = desk.desk(@photos, @listed, "{@pile.name} {@table.shown_query.search}", photo)

  <main class="desk">
    <title>"Review"</title>
    <h1 class="sr-only">"Review"</h1>
    <div class="workbench">
      if @students.is_empty() { <Welcome is_adviser={@me.is_adviser}/> }
      <div class="toolbar">
        <PileTabs photos={@photos} pile={edit @pile}/>
        <data_table.Search table={@table} label="Search offers"/>
      </div>
      <tabs.Panel id="piles" class="offers">
        <OfferTable table={@table} photos={@photos} pile={@pile} cursor={@cursor}/>
      </tabs.Panel>
      if @cursor.photo is some(chosen) { <PhotoPanel photo={chosen} cursor={@cursor}/> }
    </div>
    <Questions cursor={@cursor} students={@students} spreads={@spreads}/>
  </main>
}

table pile_title(pile: Pile) -> Str {
  :queue   => "Queue"
  :placed  => "Placed"
  :dropped => "Dropped"
}

view PileTabs(photos: [OfferedPhoto], edit pile: Pile) {
  <tabs.Tabs
    id="piles"
    aria-label="Offers"
    items={Pile.all}
    selected={@pile}
    on.select={@pile = value}
  >
    view label(tab) {
      "{pile_title(tab)} " <span class="badge">{photos.count(it => it.pile == tab)}</span>
    }
  </tabs.Tabs>
}

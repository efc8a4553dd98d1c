// The table of offers. It can't be sorted, since the queue's order is its point.
import fields
import icons { Icon }
import extra/data_table
import ../../../src/photos { OfferedPhoto, Pile }
import ../name_chips { NameChips }
import ./cursor { cursor }
import ./picking

// This is what the table's search reads.
pub data Line { code: Text, occasion: Text, sender: Text, names: Text }
pub Line is fields.Fields

pub fn line_for(photo: OfferedPhoto) -> Line {
  typed = photo.names.filter_map(name => name.typed)
  meant = photo.names.flat_map(name => name_chips.students_for(name).map(student => student.name))
  Line {
    code: photo.code,
    occasion: photo.occasion,
    sender: photo.sender,
    names: (typed + meant).join(" "),
  }
}

pub fn columns_for(pile: Pile) -> List<data_table.Column> {
  var columns: List<data_table.Column> = [
    data_table.column("occasion", "Photo", sortable: false, width: 240, also_shows: [
      "code", "sender",
    ]),
    data_table.column("names", "Who's in it", sortable: false, cell_class: "wrap wide-only"),
  ]

  match pile {
    :queue => columns.push(
      data_table.column("gain", "Brings in", width: 150, cell_class: "card-top", has_data: false)
    )
    :placed => columns.push(
      data_table.column("spread", "Spread", width: 150, cell_class: "card-top", has_data: false)
    )
    :dropped => {}
  }

  columns
}

table when_empty(pile: Pile, is_narrowed: Bool) -> Str {
  _        | true  => "None of these photos seems to have that student."
  :queue   | false => "No offers are waiting. They come here from the public form."
  :placed  | false => "No photo has been placed yet."
  :dropped | false => "No photo has been dropped."
}

pub view OfferTable(
  table: data_table.table<Line>,
  photos: [OfferedPhoto],
  pile: Pile,
  is_narrowed: Bool,
  cursor: cursor,
  picked: picking.picks,
) {
  live by_code = Map.of(photos, photo => (photo.code, copy photo))

  <data_table.Table
    table={table}
    label="Offers"
    empty={when_empty(pile, is_narrowed)}
    id="offers"
    class="offer-table"
  >
    view row(index, row) {
      <data_table.TableRow
        table={table}
        index={index}
        row={row}
        aria-current={if cursor.photo?.code == row.id { "true" }}
      >
        view cell(line, field) {
          if @by_code.get(line.code) is some(photo) {
            <Cell photo={photo} field={field} picked={picked} on.select={cursor.select(row.id)}/>
          }
        }
      </data_table.TableRow>
    }
  </data_table.Table>
}

view Cell(photo: OfferedPhoto, field: Str, picked: picking.picks, on.select) {
  match field {
    // Tab skips the rows, since the desk's own keys move among them.
    "occasion" => <div class="title">
      if photo.pile is :queue {
        <input
          type="checkbox"
          tabindex="-1"
          aria-label="Pick {photo.occasion}, {photo.code}"
          checked={picked.has(photo)}
          on.change={picked.toggle(photo)}
        />
      }
      <button class="plain row-link occasion" tabindex="-1" on.click={on.select()}>
        {photo.occasion}
      </button>
    </div>
    "names" => <NameChips names={photo.names}/>
    "spread" => <span class="spread">{photo.spread?.title else ""}</span>
    else => <Gain photo={photo}/>
  }
}

view Gain(photo: OfferedPhoto) {
  prospect = photo.prospect else return

  <span class="gain">
    if not prospect.brings_in.is_empty() {
      <b>"+{prospect.brings_in.size}"</b>
    } else if not prospect.might_bring_in.is_empty() {
      <small>"maybe"</small>
    } else {
      <small>"nobody new"</small>
    }
    if not prospect.only_chance_for.is_empty() {
      <small class="only-chance"><Icon name={icons.star}/>"only chance"</small>
    }
  </span>
}

// The saved books that scenes start from, and ways to read back what has become of them. For a book
// that's a plain value, see book.tests.
import server/scenarios { TestClient }
import ./account { as_adviser }
import ./families { offered }
import ./matching { confirm_as }
import ./photos { OfferedPhoto }
import ./placing { Spot }
import ./removing { Removal, Swap }
import ./rows { Slots }
import ./spreads { added_spread }
import ./roster

// ## A book whose photos have names

// Offers a photo of these students, confirms each of them, and places it. Returns its code.
pub fn placed(occasion: Str, first_names: [Text], spread_id: Str) -> Text {
  (adviser, code) = (as_adviser(), offered(occasion, first_names.join(",")))
  for position, first in first_names { confirm_as(adviser, code, position, first) }
  _ = adviser.send(Server.placing.place(code, none, spread_id))
  code
}

// Ada is in both of the photos on Clubs, and Bo in just one. Cy is on Clubs and on Sports.
pub data SmallBook { clubs: Text, sports: Text, chess: Text, choir: Text, relay: Text }

pub fn small_book() -> SmallBook {
  _ = as_adviser().send(Server.roster.add("Ada, Okafor, 7\nBo, Li, 6\nCy, Moss, 6\nDi, Wu, 8"))
  (clubs, sports) = (added_spread("Clubs", 2, slots: 3), added_spread("Sports", 4, slots: 2))
  chess = placed("Chess", ["Ada", "Bo", "Cy"], clubs)
  choir = placed("Choir", ["Ada", "Ada"], clubs)
  SmallBook { chess, choir, relay: placed("Relay", ["Cy"], sports), clubs, sports }
}

// ## Books whose photos have letters

const students = """
  Ana,Tanaka,7
  Ben,Wright,7
  Cy,Moreau,7
  Dara,Okafor,7
  Eli,Petrov,7
  Omar,Haddad,7
  Pia,Lindqvist,7
  """

// Each photo's occasion is a letter, and `codes` is by that.
pub data LetteredBook { codes: Map<Text, Text>, sports: Text, clubs: Text }

// Both spreads are full. A and B are on Sports, C and D are on Clubs, and W, X and Y wait. All are
// handed in. Nobody has confirmed Y's names, or any that's `also_in_a`. Omar and Pia are missing.
pub fn full_book(also_in_a: Str = "") -> LetteredBook {
  lettered_book(students, 2, [
    ("A", "Ana Tanaka, Ben Wright, {also_in_a}", ["Ana", "Ben"]),
    ("B", "Ana Tanaka, Ben Wright", ["Ana", "Ben"]),
    ("C", "Cy Moreau, Dara Okafor", ["Cy", "Dara"]),
    ("D", "Eli Petrov", ["Eli"]),
    ("W", "Omar Haddad, Cy Moreau", ["Omar", "Cy"]),
    ("X", "Pia Lindqvist", ["Pia"]),
    ("Y", "Eli Petrov, Omar Haddad", []),
  ])
}

// Each spread has three slots. A and B are on Sports, C is on Clubs, and V and W wait. All are
// handed in and confirmed. Omar is missing.
pub fn roomy_book() -> LetteredBook {
  lettered_book("Ana,Tanaka,7\nBen,Wright,7\nCy,Moreau,7\nOmar,Haddad,7", 3, [
    ("A", "Ana Tanaka, Ben Wright", ["Ana", "Ben"]),
    ("B", "Ana Tanaka, Ben Wright", ["Ana", "Ben"]),
    ("C", "Cy Moreau", ["Cy"]),
    ("V", "Ana Tanaka, Cy Moreau", ["Ana", "Cy"]),
    ("W", "Omar Haddad", ["Omar"]),
  ])
}

// An offer is its letter, the names that were typed, and those that are confirmed. A to D are
// placed.
fn lettered_book(
  class_list: Str,
  slots: Slots,
  offers: List<(Text, Text, List<Text>)>,
) -> LetteredBook {
  adviser = as_adviser()
  _ = adviser.send(Server.roster.add(class_list))
  (sports, clubs) = (added_spread("Sports", 4, slots), added_spread("Clubs", 6, slots))
  var book = LetteredBook { codes: Map(), sports, clubs }
  for (occasion, names, confirmed) in offers {
    code = offered(occasion, names)
    for position, first in confirmed { confirm_as(adviser, code, position, first) }
    adviser.send(Server.placing.set_handed_in(code, true))
    if occasion <= "D" {
      _ = adviser.send(Server.placing.place(code, none, book.spread_of(occasion)))
    }

    book.codes[occasion] = code
  }

  book
}

// Returns the spread that this photo starts on.
pub fn LetteredBook.spread_of(self, occasion: Str) -> Text {
  if occasion is "A" | "B" { @sports } else { @clubs }
}

pub fn LetteredBook.swap(self, incoming: Str, outgoing: Str) -> Swap {
  Swap { incoming: @codes[incoming], outgoing: @codes[outgoing], spread_id: @spread_of(outgoing) }
}

pub fn LetteredBook.spot(self, occasion: Str) -> Spot {
  Spot { code: @codes[occasion], spread_id: @spread_of(occasion) }
}

pub fn LetteredBook.confirm_y(self) {
  for position, first in ["Eli", "Omar"] { confirm_as(as_adviser(), @codes["Y"], position, first) }
}

// ## Reading a book back

pub fn photo_called(occasion: Str) -> OfferedPhoto {
  as_adviser().send(Server.photos.list()).first_where(it => it.occasion == occasion) else never
}

// Returns the photos on Sports, on Clubs and in the queue, as in "AB CD WXY".
pub fn layout() -> Text {
  photos = as_adviser().send(Server.photos.list()).filter(photo => photo.pile is not :dropped)
  pages: List<Int?> = [4, 6, none]
  pages
    .map(
      page => photos.filter(it => it.spread?.page == page).map(it => it.occasion).sorted().join("")
    )
    .join(" ")
}

pub fn missing() -> List<Text> {
  matching.counts(as_adviser()).filter(it => it.1 == 0).map(it => it.0)
}

// Returns each student's count. In `roomy_book` those are Ana's, Ben's, Cy's and Omar's.
pub fn tally() -> List<Int> { matching.counts(as_adviser()).map(it => it.1) }

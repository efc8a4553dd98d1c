// The book that the tests of swaps and trades start from. Both of its spreads are full.
import server/scenarios { TestClient }
import ./account { as_adviser }
import ./families { offered }
import ./matching { confirm_as }
import ./photos
import ./placing { Spot }
import ./removing { Removal, Swap }
import ./spreads { added_spread }
import ./roster

const students = """
  Ana,Tanaka,7
  Ben,Wright,7
  Cy,Moreau,7
  Dara,Okafor,7
  Eli,Petrov,7
  Omar,Haddad,7
  Pia,Lindqvist,7
  """

// Each photo's occasion is a letter, and `codes` is by that.
pub data FullBook { codes: Map<Text, Text>, sports: Text, clubs: Text }

// A and B are on Sports, C and D are on Clubs, and W, X and Y wait. All are handed in. Nobody has
// confirmed Y's names, or any that's `also_in_a`. Omar and Pia are missing.
pub fn full_book(also_in_a: Str = "") -> FullBook {
  adviser = as_adviser()
  _ = adviser.send(Server.roster.add(students))
  (sports, clubs) = (added_spread("Sports", 4, slots: 2), added_spread("Clubs", 6, slots: 2))
  offers: List<(Text, Text, List<Text>, Text?)> = [
    ("A", "Ana Tanaka, Ben Wright, {also_in_a}", ["Ana", "Ben"], sports),
    ("B", "Ana Tanaka, Ben Wright", ["Ana", "Ben"], sports),
    ("C", "Cy Moreau, Dara Okafor", ["Cy", "Dara"], clubs),
    ("D", "Eli Petrov", ["Eli"], clubs),
    ("W", "Omar Haddad, Cy Moreau", ["Omar", "Cy"], none),
    ("X", "Pia Lindqvist", ["Pia"], none),
    ("Y", "Eli Petrov, Omar Haddad", [], none),
  ]

  var codes = Map<Text, Text>()
  for (occasion, names, confirmed, spread) in offers {
    code = offered(occasion, names)
    for position, first in confirmed { confirm_as(adviser, code, position, first) }
    adviser.send(Server.placing.set_handed_in(code, true))
    if spread is some(id) { adviser.send(Server.placing.place(code, none, id)) }
    codes[occasion] = code
  }

  FullBook { codes, sports, clubs }
}

// Returns the spread that this photo starts on.
pub fn FullBook.spread_of(self, occasion: Str) -> Text {
  if occasion is "A" | "B" { @sports } else { @clubs }
}

pub fn FullBook.swap(self, incoming: Str, outgoing: Str) -> Swap {
  Swap { incoming: @codes[incoming], outgoing: @codes[outgoing], spread_id: @spread_of(outgoing) }
}

pub fn FullBook.spot(self, occasion: Str) -> Spot {
  Spot { code: @codes[occasion], spread_id: @spread_of(occasion) }
}

pub fn FullBook.confirm_y(self) {
  for position, first in ["Eli", "Omar"] { confirm_as(as_adviser(), @codes["Y"], position, first) }
}

// Returns the photos on Sports, on Clubs and in the queue, as in "AB CD WXY".
pub fn layout() -> Text {
  photos = as_adviser().send(Server.photos.list()).filter(photo => photo.pile is not :dropped)
  pages: List<Int?> = [4, 6, none]
  pages
    .map(
      page => photos.filter(it => it.spread?.page == page).map(it => it.occasion).sorted().join("")
    )
    .join(" ")
}

pub fn missing() -> List<Text> {
  matching.counts(as_adviser()).filter(it => it.1 == 0).map(it => it.0)
}

// Compares the lists with a slow model, which is written from the rules in NOTES.md.
import ./book { book_of, photo_of }
import ./rows { Place, Spread }

const roster = "Ada,Okafor,7\nBo,Li,6\nMaya,Chen,6\nMaya,Ruiz,8"
const everyone: List<Text> = ["Ada Okafor", "Bo Li", "Maya Chen", "Maya Ruiz"]

// `tie` fits both Mayas, and so clearly means neither. `mistaken` reads as Ada, and isn't her.
table Name   | written: Str        | confirms: Str | means: Str {
  ada        | "?=Ada Okafor"      | "Ada Okafor"  | ""
  bo         | "?=Bo Li"           | "Bo Li"       | ""
  maya       | "?=Maya Chen"       | "Maya Chen"   | ""
  maybe_ada  | "Ada Okafor"        | ""            | "Ada Okafor"
  maybe_bo   | "Bo Li"             | ""            | "Bo Li"
  maybe_ruiz | "Maya Ruiz"         | ""            | "Maya Ruiz"
  tie        | "Maya"              | ""            | ""
  mistaken   | "Ada Okafor=nobody" | ""            | ""
}

type Where = waiting | back | front | dropped
type Names = List<Name> where it.size <= 4
type Minute = Int where 0 <= it <= 3
data Sketch { place: Where, names: Names, is_handed_in: Bool, minute: Minute }

// A photo's code is its position.
fn survey_of(sketches: [Sketch]) -> Survey {
  var book = book_of(roster, [])
  book.spreads["back"] = Spread { title: "Art", page: 10, slots: 12 }
  book.spreads["front"] = Spread { title: "Clubs", page: 2, slots: 12 }
  for i, sketch in sketches {
    place: Place = match sketch.place {
      :waiting => :queue
      :dropped => :dropped
      else => :spread(sketch.place.name)
    }

    var photo = photo_of("{i}", place, sketch.names.map(name => name.written), sketch.minute)
    photo.review.is_handed_in = sketch.is_handed_in
    book.photos.push(photo)
  }

  Survey(book)
}

fn Sketch.is_placed(self) -> Bool { @place is :front | :back }
fn Sketch.confirms(self, id: Str) -> Bool { @names.any(name => name.confirms == id) }
fn Sketch.means(self, id: Str) -> Bool { @names.any(name => name.means == id) }

fn is_in(sketches: [Sketch], id: Str) -> Bool {
  sketches.any(it => it.is_placed() and it.confirms(id))
}

data Modeled { balance: Int, lost: List<Text>, unconfirmed: List<Text> }

fn model(sketches: List<Sketch>, incoming: Int, outgoing: Int) -> Modeled {
  var without = copy sketches, after = copy sketches
  without.remove(outgoing)
  after[incoming].place = sketches[outgoing].place
  after[outgoing].place = :waiting
  pair = [sketches[incoming], sketches[outgoing]]
  worths = pair.map(
    it => everyone.count(id => (it.confirms(id) or it.means(id)) and not is_in(without, id))
  )
  Modeled {
    balance: worths[0] - worths[1],
    lost: everyone.filter(id => is_in(sketches, id) and not is_in(after, id)),
    unconfirmed: everyone.filter(id => pair.any(it => it.means(id)) and not is_in(after, id)),
  }
}

test "each photo's swaps are weighed and ordered as the model says" (sketches: List<Sketch>) {
  survey = survey_of(sketches)
  for i, sketch in sketches {
    if sketch.place is :dropped { continue }
    var expected = List<(Int, Int, Int, Int, Int, List<Text>)>()
    for j, other in sketches {
      if other.place is :dropped or other.is_placed() == sketch.is_placed() { continue }
      (incoming, outgoing) = if other.is_placed() { (i, j) } else { (j, i) }
      modeled = model(sketches, incoming, outgoing)
      is_favored = if other.is_placed() { not other.is_handed_in } else { other.is_handed_in }
      expected.push(
        (-modeled.balance, modeled.lost.size, -Int(is_favored), other.minute, j, modeled.lost)
      )
      expect unconfirmed(survey, survey.book.photos[incoming], survey.book.photos[outgoing])
          .sorted()
        == modeled.unconfirmed
    }

    expect swaps_for(survey, survey.book.photos[i])
        .map(it => (it.other.code, it.balance, it.lost.sorted()))
      == expected.sorted().map(it => ("{it.4}", -it.0, it.5))
  }
}

test "a placed photo trades with those on other spreads, by page and then by age" (
  sketches: List<Sketch>,
) {
  var survey =
    survey_of(sketches + [Sketch { place: :waiting, names: [], is_handed_in: false, minute: 0 }])
  expect trades_for(survey, survey.book.photos[sketches.size]).is_empty()

  own = each("front", "back", "third")
  survey.book.photos[sketches.size].review.place = :spread(own)
  var expected = List<Text>()
  for spread in ["front", "back"] {
    for minute in 0..=3 {
      for i, it in sketches {
        if spread != own and it.place.name == spread and it.minute == minute {
          expected.push("{i}")
        }
      }
    }
  }

  expect trades_for(survey, survey.book.photos[sketches.size]).map(it => it.code) == expected
}

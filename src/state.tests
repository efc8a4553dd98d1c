// These tests break each rule in `State.rules` on purpose. The mutations never do, so nothing else
// would notice if a rule were weakened or removed.

fn offer_of(name: Str) -> Private<Offer> {
  offer = Offer {
    occasion: "Field day",
    names: [name],
    sender: "Pat",
    contact: "",
    sent_at: Moment.epoch(),
  }

  Private(yearbook_staff, offer)
}

// Returns whether the rules let `user_id` make this edit, starting from a State with a matched
// offer and a full spread.
fn is_allowed(user_id: Str, role: Int = 0, make_edit: fn(edit State)) -> Bool {
  var before = State {}
  before.offers.insert("A", offer_of("Liz"))
  before.students.insert("liz", Private(yearbook_staff, Student {
    first: "Liz",
    last: "Ng",
    grade: 6,
  }))

  before.matches.insert(("A", 0), :student("liz"))
  before.spreads.insert("clubs", Spread { title: "Clubs", page: 2, slots: 2 })
  for code in ["X", "Y"] {
    before.reviews.insert(code, Review { place: :spread("clubs") })
  }

  var after = copy before, tx = saved_state.fake_tx(user_id, Moment.epoch(), role)
  make_edit(edit after)
  saved_state.run_rules(before, after, edit tx)
  tx.broken_rule is none  // It's an Error, whose text() is the rule's message, or else its name.
}

test "only an adviser can set someone else's name" {
  expect is_allowed("ann", current => current.names.put("ann", "Ann"))
  expect not is_allowed("bo", Role.editor.rank(), current => current.names.put("ann", "Ann"))
  expect is_allowed("bo", Role.adviser.rank(), current => current.names.put("ann", "Ann"))
}

test "only an adviser changes the public form" {
  expect is_allowed("ann", 5, current => current.school.is_open = false)
  expect not is_allowed("ed", each(0, 1), current => current.school.is_open = false)
}

test "nobody rewrites an offer, and only an adviser deletes one" {
  expect is_allowed("ann", 5, current => current.offers.remove("A"))
  expect not is_allowed("ed", each(0, 1), current => current.offers.remove("A"))
  expect is_allowed("", current => current.offers.put("B", offer_of("Bo")))
  expect not is_allowed("ann", each(0, 1, 5), current => current.offers.put("A", offer_of("Bo")))
}

test "only an adviser changes the roster" {
  bo = Private(yearbook_staff, Student { first: "Bo", last: "Li", grade: 6 })
  expect is_allowed("ann", 5, current => current.students.put("bo", bo))
  expect not is_allowed("ed", each(0, 1), current => current.students.put("bo", bo))
}

test "only an adviser changes the spreads" {
  band = Spread { title: "Band", page: 4, slots: 1 }
  expect is_allowed("ann", 5, current => current.spreads.put("band", band))
  expect not is_allowed("ed", each(0, 1), current => current.spreads.put("band", band))
}

test "only staff match names and place photos" {
  dropped = Review { place: :dropped }
  expect is_allowed("ed", 1, current => current.reviews.put("A", dropped))
  expect not is_allowed("", current => current.reviews.put("A", dropped))
  expect is_allowed("ed", 1, current => current.matches.put(("A", 0), :not_a_student))
  expect not is_allowed("", current => current.matches.put(("A", 0), :not_a_student))
}

test "a spread never holds more photos than it has slots" {
  placed = Review { place: :spread(each("clubs", "no such spread")) }
  expect not is_allowed("ann", 5, current => current.reviews.put("A", placed))
  smaller = Spread { title: "Clubs", page: 2, slots: 1 }
  expect not is_allowed("ann", 5, current => current.spreads.put("clubs", smaller))
  expect not is_allowed("ann", 5, current => current.spreads.remove("clubs"))
}

test "a match is to a student on the roster" {
  expect not is_allowed("ann", 5, current => current.matches.put(("A", 0), :student("nobody")))
  expect not is_allowed("ann", 5, current => current.students.remove("liz"))
}

import calls { Seen }
import test_tabs { BrowserTab, css }
import server/scenarios { TestClient, anonymous, becomes_true, wait }
import ./account { as_adviser }
import ./at_desk { desk, press_at_once, press_each }
import ./example_books { LetteredBook, full_book, layout, missing, roomy_book, tally }
import ./main { play }
import ./matching { counts }
import ./people { invited }
import ./photos { OfferedPhoto }
import ./removing { remove_as_warned }
import ./sample { with_sample }
import ./spreads
import ./roster
import ./families
import ./placing

// Returns each choice in a few words, as in "C 0 Dara Okafor" or "A trade".
fn LetteredBook.list_for(self, occasion: Str) -> List<Text> {
  from: Text? = if occasion is "W" | "X" | "Y" { none } else { @spread_of(occasion) }
  as_adviser().send(Server.swapping.choices(@codes[occasion], from)).map(it => match it.effect {
    :swap(balance, lost) => Text("{it.photo.occasion} {balance} {lost.join(", ")}".trim())
    :trade => "{it.photo.occasion} trade"
  })
}

// Returns the gains, the losses and the unconfirmed, with a bar between them.
fn LetteredBook.asked(self, incoming: Str, outgoing: Str) -> Text {
  asked = as_adviser().send(Server.swapping.question(@swap(incoming, outgoing)))
  groups = [asked.warning.gained, asked.warning.lost, asked.unconfirmed]
  groups.map(group => group.map(student => student.name).join(", ")).join("|")
}

test "a guess counts toward a balance, but is never a gain or a loss" with scenarios {
  play(() => {
    book = full_book()
    expect book.list_for("D")
      == ["Y 1 Eli Petrov", "W 0 Eli Petrov", "X 0 Eli Petrov", "A trade", "B trade"]
    expect book.asked("Y", "D") == "|Eli Petrov|Eli Petrov, Omar Haddad"

    book.confirm_y()
    expect book.list_for("D")[0] == "Y 1" and book.asked("Y", "D") == "Omar Haddad||"
    remove_as_warned(as_adviser(), :swap(book.swap("Y", "D")))
    expect missing() == ["Pia"]
  })
}

test "a guess in the outgoing photo lowers the balance, and is named as unconfirmed"
    with scenarios {
  play(() => {
    book = full_book(also_in_a: "Pia Lindqvist")
    expect book.list_for("W") == ["B 1", "A 0", "C 0 Dara Okafor", "D 0 Eli Petrov"]
    expect book.asked("W", "A") == "Omar Haddad||Pia Lindqvist"
  })
}

test "a tie goes to taking out a picture that hasn't come, or putting in one that has"
    with scenarios {
  play(() => {
    book = full_book()
    for it in ["D", "W"] {
      as_adviser().send(Server.placing.set_handed_in(book.codes[it], false))
    }

    expect book.list_for("W").map(it => Text(it[..1])).join("") == "ABDC"
    expect book.list_for("D").map(it => Text(it[..1])).join("") == "YXWAB"
  })
}

test "a dropped photo is in no list, and has none of its own" with scenarios {
  play(() => {
    book = full_book()
    remove_as_warned(as_adviser(), :drop(book.codes["X"]))
    expect book.list_for("D") == ["Y 1 Eli Petrov", "W 0 Eli Petrov", "A trade", "B trade"]
    refusal = "Someone else has just moved “X”. It's with the dropped photos."
    expect book.list_for("X") fails e and e.message == refusal
    expect book.asked("X", "D") fails e and e.message == refusal
  })
}

test "a visitor can't read a list, swap or trade" with scenarios {
  play(() => {
    (book, visitor) = (full_book(), anonymous())
    swap = book.swap("W", "C")
    seen = Seen.of(invited("ed").0.send(Server.swapping.question(swap)).warning)
    replies = [
      visitor.post_call(Server.swapping.choices(book.codes["W"], none)),
      visitor.post_call(Server.swapping.question(swap)),
      visitor.post_call(Server.removing.remove(:swap(swap), seen)),
      visitor.post_call(Server.placing.trade(book.spot("A"), book.spot("D"))),
    ]

    expect replies.all(reply => reply.status() == 401 and not reply.contains("Dara"))
    expect layout() == "AB CD WXY"
  })
}

fn waiting(staff: TestClient) -> List<OfferedPhoto> {
  staff.send(Server.photos.list()).filter(photo => photo.pile is :queue)
}

fn confirm_clear_guesses(staff: TestClient, photo: OfferedPhoto) {
  for name in photo.names {
    :open(suggestions) = name.identity else continue
    [clear] = suggestions.filter(it => it.is_best) else continue
    staff.send(Server.matching.confirm(photo.code, name.position, clear.student.id))
  }
}

// Returns false if no waiting photo's list begins with a balance above 0.
fn make_best_swap(staff: TestClient) -> Bool {
  for photo in waiting(staff) {
    :swap(balance, _) = staff.send(Server.swapping.choices(photo.code, none))[0].effect else never
    if balance <= 0 { continue }
    confirm_clear_guesses(staff, photo)
    first = staff.send(Server.swapping.choices(photo.code, none))[0].photo
    spread = first.spread else never
    remove_as_warned(staff, :swap(Swap {
      incoming: photo.code,
      outgoing: first.code,
      spread_id: spread.id,
    }))

    return true
  }

  false
}

test "four swaps bring 4 of the 9 who are missing into the full sample" with scenarios {
  set_time_limit(2m)
  play(() => {
    adviser = with_sample()
    for spread in adviser.send(Server.spreads.list()) {
      for _ in spread.filled..spread.plan.slots {
        top = waiting(adviser)[0]
        confirm_clear_guesses(adviser, top)
        _ = adviser.send(Server.placing.place(top.code, none, spread.id))
      }
    }

    expect missing().size == 9
    for _ in 0..4 { expect make_best_swap(adviser) }
    expect not make_best_swap(adviser) and missing().size == 5
    spreads = adviser.send(Server.spreads.list())
    expect spreads.all(it => it.filled == it.plan.slots) and spreads.sum(it => it.filled) == 26
  })
}

// ## Through the page

// Opens this photo's list at an editor's desk.
fn LetteredBook.open_list(self, occasion: Str) -> BrowserTab {
  pile = if occasion is "W" | "X" | "Y" { "queue" } else { "placed" }
  tab = invited("ed").0.open_tab("/review?pile={pile}&photo={@codes[occasion]}")
  tab.press("s")
  tab
}

fn listed(tab: BrowserTab) -> Text { tab.texts(css("[role=option] b")).join("") }
fn highlighted(tab: BrowserTab) -> Text { tab.texts(css("[aria-selected=true] b")).join("") }

fn named(tab: BrowserTab) -> List<Text> {
  [css(".gains b"), css(".losses b"), css(".unconfirmed li b")].map(it => tab.texts(it).join(", "))
}

test "an editor finds a swap and makes it with the keys alone" with scenarios, test_tabs {
  play(() => {
    book = full_book()
    tab = book.open_list("W")
    expect tab.texts(css("[role=option]")) == [
      "A {book.codes["A"]} Sports, pp. 4–5 · Handed in +1 Loses nobody",
      "B {book.codes["B"]} Sports, pp. 4–5 · Handed in +1 Loses nobody",
      "C {book.codes["C"]} Clubs, pp. 6–7 · Handed in 0 Loses Dara Okafor",
      "D {book.codes["D"]} Clubs, pp. 6–7 · Handed in 0 Loses Eli Petrov",
    ]

    tab.press("enter")
    expect tab.is_visible("Swap these photos on Sports, pp. 4–5?") and tab.is_focused("Swap them")
    expect tab.texts(css(".swapped dd")) == ["W {book.codes["W"]}", "A {book.codes["A"]}"]
    expect named(tab) == ["Omar Haddad", "", ""] and tab.count(css(".alert.warning")) == 0
    expect layout() == "AB CD WXY"

    press_each(tab, "enter")
    expect layout() == "BW CD AXY" and counts(as_adviser()).map(it => it.1) == [1, 1, 2, 1, 1, 1, 0]
    expect tab.count(css("dialog")) == 0 and tab.texts(css(".occasion")) == ["X", "A", "Y"]
    expect tab.is_visible("“W” has taken the slot, and “A” is back in the queue.")

    press_each(tab, "k s")
    expect listed(tab) == "CDWB" and tab.texts(css(".effect")) == ["0", "0", "0", "−1"]
    expect tab.texts(css(".cost")) == [
      "Loses Dara Okafor",
      "Loses Eli Petrov",
      "Loses Omar Haddad",
      "Loses Ana Tanaka, Ben Wright",
    ]

    press_each(tab, "escape j")
    expect tab.texts(css("tr[aria-current] .chip")) == ["Ana Tanaka", "Ben Wright"]
    expect tab.is_checked("Picture handed in")
  })
}

test "a swap that brings nobody in and loses nobody says both, and Enter makes it"
    with scenarios, test_tabs {
  play(() => {
    (_, tab) = (roomy_book(), desk())
    press_each(tab, "j s")
    tab.click(css("[role=option] b", text: "A"))
    expect tab.is_visible("No missing student would come into the book.")
    expect tab.is_visible("Nobody would lose their only appearance.")
      and tab.is_focused("Swap them")
    press_each(tab, "enter")
    expect layout() == "BV C AW" and tally() == [2, 1, 2, 0]
  })
}

test "typing narrows the list by occasion, code, spread or page" with scenarios, test_tabs {
  play(() => {
    book = full_book()
    tab = book.open_list("W")
    code = book.codes["B"].lower_ascii()
    searches: List<(Text, Text)> = [
      ("Clubs", "CD"),
      ("4", "AB"),
      ("7", "CD"),
      ("6-7 ", "CD"),
      ("a", "A"),
      (code, "B"),
      ("zz", ""),
      ("", "ABCD"),
    ]
    for (typed, found) in searches {
      tab.type("Search the photos", typed)
      expect listed(tab) == found
    }
  })
}

test "a swap with a loss can be canceled, and then made" with scenarios, test_tabs {
  play(() => {
    tab = full_book().open_list("W")
    press_each(tab, "down down enter")
    expect named(tab) == ["Omar Haddad", "Dara Okafor", ""] and tab.is_focused("Cancel")
    press_each(tab, each("enter", "escape"))
    expect layout() == "AB CD WXY"
      and highlighted(tab) == "C"
      and tab.is_focused("Search the photos")

    press_each(tab, "enter tab enter")
    expect layout() == "AB DW CXY" and counts(as_adviser()).map(it => it.1) == [2, 2, 1, 0, 1, 1, 0]
    queued = waiting(as_adviser()).first_where(it => it.occasion == "C")
    expect queued?.prospect?.brings_in == some([roster.enrolled(as_adviser(), "Dara").id])
  })
}

test "a placed photo's list has the waiting ones, and its question names the unconfirmed"
    with scenarios, test_tabs {
  play(() => {
    tab = full_book().open_list("D")
    expect listed(tab) == "YWXAB"
      and tab.texts(css(".effect")) == ["+1", "0", "0", "Trade", "Trade"]
    expect tab.texts(css("[role=listbox] :is(h3, b)"))
      == ["Y", "W", "X", "Trade places with", "A", "B"]
    tab.press("enter")
    expect named(tab) == ["", "Eli Petrov", "Eli Petrov, Omar Haddad"]
    press_each(tab, "tab enter")
    expect layout() == "AB CY DWX" and missing() == ["Eli", "Omar", "Pia"]
  })
}

test "the list and the question say which pictures aren't handed in" with scenarios, test_tabs {
  play(() => {
    book = full_book()
    for it in ["D", "W"] {
      as_adviser().send(Server.placing.set_handed_in(book.codes[it], false))
    }

    tab = book.open_list("D")
    expect tab.texts(css("[role=option]"))[2]
      == "W {book.codes["W"]} Not handed in 0 Loses Eli Petrov"
    press_each(tab, "enter")
    expect tab.count(css(".alert.warning")) == 0
    press_each(tab, "escape down down enter")
    expect tab.is_visible("The picture for “W” isn't handed in.")
  })
}

test "a swap whose losses have changed is refused, and asked about afresh"
    with scenarios, test_tabs {
  play(() => {
    book = full_book()
    tab = book.open_list("W")
    tab.press("enter")
    remove_as_warned(as_adviser(), :swap(book.swap("X", "B")))
    press_each(tab, "enter")
    expect tab.is_visible("Who this swap would leave out has changed, so nothing was done.")
    expect layout() == "AX CD BWY" and highlighted(tab) == "A"

    press_each(tab, "enter")
    expect named(tab) == ["Omar Haddad", "Ana Tanaka, Ben Wright", ""]
    press_each(tab, "tab enter")
    expect layout() == "WX CD ABY"
  })
}

test "another editor's swap stops an open question only if it changes the gains"
    with scenarios, test_tabs {
  play(() => {
    (book, other) = (full_book(), each("X", "Y"))
    tab = book.open_list("W")
    press_each(tab, "down down enter")
    book.confirm_y()
    remove_as_warned(as_adviser(), :swap(book.swap(other, "A")))
    press_each(tab, "tab enter")
    expect tab.is_visible("Who this swap would bring in has changed, so nothing was done.")
      == (other == "Y")
    expect layout() == if other == "Y" { "BY CD AWX" } else { "BX DW ACY" }
  })
}

test "the rows follow another editor's swap, but the highlight stays on its photo"
    with scenarios, test_tabs {
  play(() => {
    (book, is_first) = (full_book(), each(true, false))
    tab = book.open_list("W")
    if not is_first { tab.press("down") }
    remove_as_warned(as_adviser(), :swap(book.swap("X", "B")))
    expect becomes_true(5s, () => tab.texts(css(".effect")) == ["−1", "Has moved", "0", "0"])
    expect listed(tab) == "ABCD" and highlighted(tab) == if is_first { "A" } else { "B" }
    tab.press("enter")
    expect tab.is_visible("Someone else has just moved “B”. It's in the queue.") != is_first

    if is_first { tab.press("escape") }
    tab.type("Search the photos", " ")
    expect listed(tab) == "CDXA"
  })
}

test "a swap is refused if the list's own photo has moved" with scenarios, test_tabs {
  play(() => {
    book = full_book()
    tab = book.open_list("W")
    press_each(tab, "enter")
    remove_as_warned(as_adviser(), :swap(book.swap("W", "D")))
    press_each(tab, "enter")
    expect tab.is_visible("Someone else has just moved “W”. It's on “Clubs”.")
    expect layout() == "AB CW DXY" and tab.count(css(".warning-dialog")) == 0
  })
}

test "a swap whose reply is lost is made once, and says so" with scenarios, test_tabs {
  play(() => {
    tab = full_book().open_list("W")
    tab.press("enter")
    tab.set_network(:lost_reply(1))
    press_each(tab, "enter")
    expect becomes_true(
      20s,
      () => tab.is_visible("“W” has taken the slot, and “A” is back in the queue."),
    )
    expect layout() == "BW CD AXY" and tab.count(css("dialog")) == 0
  })
}

test "a trade asks nothing, and is only with a photo on another spread" with scenarios, test_tabs {
  play(() => {
    tab = full_book().open_list("A")
    expect listed(tab) == "WXYCD"
    tab.type("Search the photos", "clubs")
    expect tab.texts(css("[role=listbox] :is(h3, b)")) == ["Trade places with", "C", "D"]
    press_each(tab, "down enter")
    expect layout() == "BD AC WXY" and tab.count(css("dialog")) == 0
    expect tab.is_visible("“A” is on Clubs, and “D” is on Sports.")
  })
}

test "a trade's own row says so, where a swap's has its balance" with scenarios, test_tabs {
  play(() => {
    book = roomy_book()
    expect book.open_list("A").texts(css("[role=option]")) == [
      "W {book.codes["W"]} Handed in +1 Loses nobody",
      "V {book.codes["V"]} Handed in 0 Loses nobody",
      "C {book.codes["C"]} Clubs, pp. 6–7 · Handed in Trade",
    ]
  })
}

test "a trade with a photo that has moved does nothing, and says why" with scenarios, test_tabs {
  play(() => {
    (book, is_taken_back) = (full_book(), each(true, false))
    band = spreads.added_spread("Band", 8, slots: 1)
    tab = book.open_list("A")
    press_each(tab, "down down down down")
    if is_taken_back {
      remove_as_warned(as_adviser(), :take_back(book.codes["D"]))
    } else {
      _ = as_adviser().send(Server.placing.place(book.codes["D"], book.clubs, band))
    }

    before = layout()
    press_each(tab, "enter")
    place = if is_taken_back { "in the queue" } else { "on “Band”" }
    expect tab.is_visible("Someone else has just moved “D”. It's {place}.") and layout() == before
  })
}

test "a dropped photo has no list, and a list may be empty" with scenarios, test_tabs {
  play(() => {
    remove_as_warned(as_adviser(), :drop(families.offered("Relay", "Bo")))
    _ = families.offered("Chess", "Cy")
    tab = as_adviser().open_tab("/review")
    press_each(tab, "s enter")
    expect tab.is_visible("There's no photo to swap it with.")
    tab.press("escape")
    press_at_once(tab, "g d s")
    expect tab.texts(css(".panel h2")) == ["Relay"] and tab.count(css("dialog")) == 0
    expect not tab.is_visible("Swap")
  })
}

test "the Spreads screen opens the same list, to swap or to trade" with scenarios, test_tabs {
  play(() => {
    book = full_book()
    tab = invited("ed").0.open_tab("/spreads")
    tab.press_in("Swap D, {book.codes["D"]}", "enter")
    expect listed(tab) == "YWXAB"
      and tab.texts(css(".effect")) == ["+1", "0", "0", "Trade", "Trade"]
    press_each(tab, "down down enter")
    expect named(tab) == ["Pia Lindqvist", "Eli Petrov", ""]
    press_each(tab, "tab enter")
    expect tab.texts(css(".slot b")).join("") == "ABCX" and tab.count(css("dialog")) == 0

    wait(1s)
    tab.click("Swap A, {book.codes["A"]}")
    tab.click(css("[role=option] b", text: "X"))
    expect tab.texts(css(".slot b")).join("") == "BXAC" and tab.count(css("dialog")) == 0
  })
}

const swap_hint = "You can swap it with a photo on a full spread."

test "whoever finds a spread full while placing or moving is offered a swap"
    with scenarios, test_tabs {
  play(() => {
    (book, (pile, occasion, list)) =
      (full_book(), each(("queue", "W", "ABCD"), ("placed", "D", "YWXAB")))
    tab = invited("ed").0.open_tab("/review?pile={pile}&photo={book.codes[occasion]}")
    tab.press("p")
    expect tab.is_visible(swap_hint)
    press_each(tab, "tab enter")
    expect listed(tab) == list and tab.is_focused("Search the photos")
    press_each(tab, "escape s")
    expect listed(tab) == list
  })
}

test "whoever loses a last slot is offered a swap" with scenarios, test_tabs {
  play(() => {
    spread = spreads.added_spread("Field day", 2, slots: 1)
    (_, tug) = (families.offered("Relay", "Bo"), families.offered("Tug of war", "Cy"))
    tab = invited("ed").0.open_tab("/review")
    tab.press("p")
    expect not tab.is_visible(swap_hint)
    tab.set_network(:late_request(2s))
    tab.press("enter")
    _ = as_adviser().send(Server.placing.place(tug, none, spread))
    expect becomes_true(10s, () => tab.has_text(css("dialog"), "so this photo stays in the queue"))
    expect becomes_true(10s, () => tab.is_visible(swap_hint))
  })
}

test "a list that has to scroll gives each row its room" with scenarios, test_tabs {
  play(() => {
    tab = with_sample().open_tab("/review")
    tab.resize(each(390, 1280), 700)
    tab.press("s")
    rows = tab.bounding_boxes(css(".choice"))
    expect rows.size == 14 and not tab.overflows_horizontally(css("[role=listbox]"))
    for i in 1..rows.size { expect not rows[i].overlaps(rows[i - 1]) }
  })
}

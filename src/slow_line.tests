// Keys that are pressed at the desk while an earlier change is still being saved.
import test_tabs { BrowserTab, css }
import server/scenarios { becomes_true, wait }
import ./account { as_adviser }
import ./at_desk { cursor, desk, go_to, move_at, press_at_once, press_each }
import ./example_books { layout, photo_called, roomy_book, tally }
import ./main { play }
import ./placing
import ./removing { remove_as_warned }
import ./photos

// Presses all of the keys before the answer to the first save has come.
fn hurry(tab: BrowserTab, keys: Str) {
  tab.set_network(:late_request(1s))
  press_at_once(tab, keys)
}

// `hurry` only holds up a save, and not the query for a warning.
fn delay_warning(tab: BrowserTab) {
  tab.set_network(:late_request(1s), only: "/removing/warning")
}

const tick = "Picture handed in"

test "each quick press of I flips the box, and the last is saved" with scenarios, test_tabs {
  play(() => {
    (was, keys, ends) = each((true, "i i", true), (true, "i i i", false), (false, "i i", false))
    as_adviser().send(Server.placing.set_handed_in(roomy_book().codes["W"], was))
    tab = desk()
    hurry(tab, keys)
    wait(10s)
    tab.reload()
    expect photo_called("W").is_handed_in == ends and tab.is_checked(tick) == ends
  })
}

type Flip = by_key | by_mouse | other_photo | pause
type Flips = List<Flip> where it.size <= 6

test "however the boxes are flipped, each flip shows at once and what's shown is saved" (
  flips: Flips,
  is_reply_late: Bool,
) with scenarios, test_tabs {
  set_time_limit(5m)
  play(() => {
    (_, tab) = (roomy_book(), desk())
    tab.set_network(if is_reply_late { :late_reply(1500ms) } else { :late_request(1500ms) })
    var ticks = [true, true], row = 0  // W is above V.
    for flip in [Flip.by_mouse] + flips + [Flip.by_key] {
      match flip {
        :by_key => tab.press("i")
        :by_mouse => tab.click(tick)
        :other_photo => {
          row = 1 - row
          tab.press(if row == 1 { "j" } else { "k" })
        }
        :pause => wait(1s)
      }

      if flip is :by_key | :by_mouse { ticks[row] = not ticks[row] }
      expect tab.is_checked(tick) == ticks[row]
    }

    wait(10s)
    expect [photo_called("W").is_handed_in, photo_called("V").is_handed_in] == ticks
    expect tab.is_checked(tick) == ticks[row]
  })
}

test "if a tick can't be saved, the page says so and shows what is" with scenarios, test_tabs {
  play(() => {
    (_, tab) = (roomy_book(), desk())
    tab.set_network(:offline)
    for _ in 0..each(1, 3) { tab.press("i") }
    expect not tab.is_checked(tick)
    wait(1m)
    tab.set_network(:ok)
    wait(10s)
    expect tab.is_checked(tick) and photo_called("W").is_handed_in
    expect tab.has_text(css("#notices"), "The server can't be reached.")
  })
}

// ## Z, while the question or the list is still showing

fn notices(tab: BrowserTab) -> Text { tab.texts(css("#notices")).join("") }

test "Z straight after a drop or a placing puts the photo back" with scenarios, test_tabs {
  play(() => {
    (_, tab) = (roomy_book(), desk())
    press_each(tab, each("j d", "j p down"))
    wait(1s)
    hurry(tab, "enter z")
    wait(3s)
    expect layout() == "AB C VW" and tally() == [2, 2, 1, 0] and cursor(tab) == "Queue 2: V"
    expect tab.is_visible("Undone. “V” is back in the queue.") and notices(tab) == ""
  })
}

test "Z straight after a placing asks first if someone would leave the book"
    with scenarios, test_tabs {
  play(() => {
    (_, tab, is_accepted) = (roomy_book(), desk(), each(true, false))
    press_each(tab, "p down")
    hurry(tab, "enter z")
    wait(3s)
    expect tab.texts(css(".losses b")) == ["Omar Haddad"] and layout() == "AB CW V"
    press_each(tab, if is_accepted { "tab enter" } else { "enter" })
    expect layout() == if is_accepted { "AB C VW" } else { "AB CW V" }
  })
}

test "Z straight after a placing that's refused leaves the move before" with scenarios, test_tabs {
  play(() => {
    (book, tab) = (roomy_book(), desk())
    move_at(tab, "A", :clubs)
    go_to(tab, "V")
    press_each(tab, "p down")
    hurry(tab, "enter z")
    _ = as_adviser().send(Server.placing.place(book.codes["W"], none, book.clubs))
    wait(5s)
    expect tab.is_visible(
      "The last slot on “Clubs” has been taken, so this photo stays in the queue."
    )
    expect layout() == "B ACW V" and tab.value("Search the spreads") == ""
    tab.press("z")
    expect tab.value("Search the spreads") == "z" and layout() == "B ACW V"
  })
}

test "z is a letter until a spread is chosen, even if another move is being saved"
    with scenarios, test_tabs {
  play(() => {
    (_, tab) = (roomy_book(), desk())
    go_to(tab, "A")
    hurry(tab, each("b j p z", "p enter escape j p z"))
    wait(5s)
    expect tab.value("Search the spreads") == "z" and photo_called("A").spread?.title != "Sports"
  })
}

// Each of these leaves the focus on what Enter would accept. Sending C back loses Cy.
table Way  | pile: Str | opening: Str {
  dropping | "q"       | "j d"
  placing  | "q"       | "j p down"
  moving   | "p"       | "j j p"
  warned   | "p"       | "j j b tab"
}

test "however a move is accepted and its answer is held up, Z undoes it" with scenarios, test_tabs {
  set_time_limit(2m)
  play(() => {
    (_, tab, way) = (roomy_book(), desk(), each(Way.all))
    press_each(tab, "g {way.pile} {way.opening}")
    wait(1s)
    tab.set_network(each(:late_reply(1s), :lost_reply(1)))
    press_at_once(tab, "enter z")
    expect becomes_true(20s, () => tab.screen().contains("Undone."))
    expect layout() == "AB C VW" and tab.count(css("dialog")) == 0 and notices(tab) == ""
  })
}

test "of two moves that are being saved, Z undoes the later one or nothing"
    with scenarios, test_tabs {
  set_time_limit(2m)
  play(() => {
    (book, tab, first, is_refused) =
      (roomy_book(), desk(), each("b", "p enter escape"), each(true, false))
    go_to(tab, "A")

    // B has to ask for its warning first, so that's what is held up.
    tab.set_network(
      :late_request(1s),
      only: if first == "b" { "/removing/warning" } else { "/place" },
    )
    press_at_once(tab, "{first} g q")
    tab.click(css(".occasion", text: "V"))
    tab.press("p")
    if first == "b" { tab.set_network(:late_request(1s), only: "/place") }
    if is_refused { remove_as_warned(as_adviser(), :drop(book.codes["V"])) }
    press_at_once(tab, "enter z")
    wait(10s)
    expect photo_called("A").spread?.title == if first == "b" { none } else { "Clubs" }
    expect photo_called("V").pile == if is_refused { :dropped } else { :queue }
  })
}

test "a Z that waits for a move isn't put off by a match that's undone meanwhile"
    with scenarios, test_tabs {
  play(() => {
    (_, tab) = (roomy_book(), desk())
    go_to(tab, "A")
    delay_warning(tab)
    press_at_once(tab, "b g q j u z")
    wait(3s)
    expect book_state() == "A:S2 B:S2 C:C1 V:q1 W:q1"
    expect tab.is_visible("Undone. “A” is back on Sports.")
  })
}

// ## One change after another

test "B on a second photo works while the first is being saved" with scenarios, test_tabs {
  play(() => {
    (_, tab) = (roomy_book(), desk())
    move_at(tab, "V", :clubs)
    go_to(tab, "B")
    hurry(tab, "b j b")
    wait(10s)
    expect layout() == "A V BCW"
  })
}

// Returns where each photo is, in the order of their letters, and how many of its names are
// matched.
fn book_state() -> Text {
  photos = as_adviser().send(Server.photos.list()).sorted_by(it => it.occasion[..])
  photos
    .map(it => {
      matched = it.names.count(name => name.identity is not :open(_))
      "{it.occasion}:{(it.spread?.title else it.pile.name)[..1]}{matched}{if it.is_handed_in { "" } else { "-" }}"
    })
    .join(" ")
}

// `before` is pressed on a fast line, and `keys` before the first of its saves is answered. Then
// the book has to be as `ends` has it, and the page has to show `says`.
data Haste { before: Text, keys: Text, ends: Text, says: Text = "" }

const too_soon = "while your last change was being saved."

// The book starts as "A:S2 B:S2 C:C1 V:q2 W:q1", with the cursor on W and V below it.
const hastes: List<Haste> = [
  // The second change is made.
  Haste { before: "j", keys: "u l u", ends: "A:S2 B:S2 C:C1 V:q0 W:q1" },
  Haste { before: "j", keys: "u g p u i", ends: "A:S1- B:S2 C:C1 V:q1 W:q1" },
  Haste {
    before: "d tab enter d enter g d",
    keys: "b j b",
    ends: "A:S2 B:S2 C:C1 V:q2 W:q1",
    says: "“W” is back in the queue.",
  },
  Haste {
    before: "j d enter g p",
    keys: "z p enter z",
    ends: "A:S2 B:S2 C:C1 V:q2 W:q1",
    says: "Undone. “A” is back on Sports.",
  },

  // It's still being asked about.
  Haste {
    before: "g p",
    keys: "b j b",
    ends: "A:q2 B:S2 C:C1 V:q2 W:q1",
    says: "Send “B” back to the queue?",
  },
  Haste { before: "g p", keys: "b d", ends: "A:q2 B:S2 C:C1 V:q2 W:q1", says: "Drop “A”?" },
  Haste { before: "j", keys: "i d enter", ends: "A:S2 B:S2 C:C1 V:q2- W:q1", says: "Drop “V”?" },
  Haste {
    before: "g p j j u tab",
    keys: "enter escape k d",
    ends: "A:S2 B:S2 C:C0 V:q2 W:q1",
    says: "Drop “B”?",
  },

  // The page says that it wasn't made.
  Haste {
    before: "j",
    keys: "u n",
    ends: "A:S2 B:S2 C:C1 V:q1 W:q1",
    says: "“N” did nothing {too_soon}",
  },
  Haste {
    before: "u",
    keys: "y u",
    ends: "A:S2 B:S2 C:C1 V:q2 W:q1",
    says: "“U” did nothing {too_soon}",
  },
  Haste {
    before: "j d",
    keys: "enter d enter",
    ends: "A:S2 B:S2 C:C1 V:d2 W:q1",
    says: "“D” did nothing {too_soon}",
  },
  Haste {
    before: "j p",
    keys: "enter i",
    ends: "A:S2 B:S2 C:C1 V:S2 W:q1",
    says: "“I” did nothing {too_soon}",
  },
  Haste {
    before: "j p",
    keys: "enter escape b",
    ends: "A:S2 B:S2 C:C1 V:S2 W:q1",
    says: "“B” did nothing {too_soon}",
  },
  Haste {
    before: "j p",
    keys: "enter down enter",
    ends: "A:S2 B:S2 C:C1 V:S2 W:q1",
    says: "Choosing “Clubs” did nothing {too_soon}",
  },
  Haste {
    before: "g p j j s up",
    keys: "enter up enter",
    ends: "A:S2 B:C2 C:S1 V:q2 W:q1",
    says: "Choosing “A” did nothing {too_soon}",
  },
  Haste {
    before: "j x shift+d",
    keys: "enter z",
    ends: "A:S2 B:S2 C:C1 V:d2 W:q1",
    says: "There's nothing to undo.",
  },
  Haste {
    before: "s enter",
    keys: "enter z",
    ends: "A:q2 B:S2 C:C1 V:q2 W:S1",
    says: "There's nothing to undo.",
  },
  Haste {
    before: "g p j j",
    keys: "i b k p",
    ends: "A:S2 B:S2 C:C1- V:q2 W:q1",
    says: "“C” wasn't sent back",
  },
]

test "a change that's asked for during another is made, or the page says that it wasn't"
    with scenarios, test_tabs {
  set_time_limit(5m)
  play(() => {
    (_, tab, haste) = (roomy_book(), desk(), each(hastes))
    press_each(tab, haste.before)
    wait(4s)
    hurry(tab, haste.keys)
    wait(2s)
    expect book_state() == haste.ends and tab.screen().contains(haste.says)
    expect notices(tab) == ""
  })
}

test "an Enter that comes before the question leaves it open, and says so"
    with scenarios, test_tabs {
  play(() => {
    (_, tab) = (roomy_book(), desk())
    hurry(tab, "j i d enter")
    expect tab.is_visible("That wasn't done yet. Answer once the question is ready.")
    wait(2s)
    expect layout() == "AB C VW" and tab.is_focused("Drop it")
    tab.press("enter")
    expect layout() == "AB C W"
  })
}

test "an Enter that comes before the question about a cut leaves that open too"
    with scenarios, test_tabs {
  play(() => {
    (_, tab) = (roomy_book(), as_adviser().open_tab("/spreads"))
    delay_warning(tab)
    tab.click("Cut Clubs")
    tab.press("enter")
    expect tab.is_visible("That wasn't done yet. Answer once the question is ready.")
    wait(2s)
    expect tab.texts(css(".losses b")) == ["Cy Moreau"] and tab.is_focused("Keep it")
    expect layout() == "AB C VW"
  })
}

const needs_asking = "since someone would lose their only appearance. Try it again to see who."

test "a U that needs a question leaves a later dialog open, and says that it wasn't done"
    with scenarios, test_tabs {
  play(() => {
    (_, tab) = (roomy_book(), desk())
    go_to(tab, "C")
    delay_warning(tab)
    press_at_once(tab, "u a")
    wait(2s)
    expect tab.texts(css("dialog h2")) == ["Who else is in the picture?"]
    expect tab.is_visible("A match wasn't undone, {needs_asking}") and tally() == [2, 2, 1, 0]
  })
}

test "a Z that needs a question leaves a later dialog open, and can be pressed again"
    with scenarios, test_tabs {
  play(() => {
    (_, tab) = (roomy_book(), desk())
    move_at(tab, "W", :clubs)
    delay_warning(tab)
    press_at_once(tab, "z a")
    wait(2s)
    expect tab.texts(css("dialog h2")) == ["Who else is in the picture?"]
    expect tab.is_visible("Your move of “W” wasn't undone, {needs_asking}")
    expect layout() == "AB CW V"
    press_each(tab, "escape z")
    expect tab.texts(css(".losses b")) == ["Omar Haddad"]
  })
}

test "B leaves a dropped photo where another editor has just placed it" with scenarios, test_tabs {
  play(() => {
    (book, tab, other) = (roomy_book(), desk(), as_adviser())
    move_at(tab, "V", :dropped)
    go_to(tab, "V")
    hurry(tab, "b")
    _ = other.send(Server.placing.restore(book.codes["V"]))
    _ = other.send(Server.placing.place(book.codes["V"], none, book.clubs))
    wait(2s)
    expect notices(tab).contains("Someone else has just placed that photo. It's on “Clubs”.")
    expect layout() == "AB CV W"
  })
}

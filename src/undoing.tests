// Undoing a move, from the record in moves.stet to the Z key.
import calls { Seen }
import tasks
import test_tabs { BrowserTab, css }
import server/scenarios { becomes_true, kill, start, wait }
import ./account { as_adviser }
import ./at_desk { Target, chosen, cursor, desk, go_to, move_at, press_at_once, press_each }
import ./example_books { LetteredBook, layout, missing, photo_called, roomy_book, tally }
import ./families { offered }
import ./main { play }
import ./matching { counts }
import ./moves { Move }
import ./people { invited }
import ./photos { OfferedPhoto, occasions_in }
import ./placing
import ./removing { Removal, remove_as_warned }
import ./roster
import ./sample { with_sample }
import ./school

// The adviser moves the photo from wherever it is, as the desk would.
fn LetteredBook.move(self, occasion: Str, to: Target) -> Move? {
  (adviser, photo) = (as_adviser(), photo_called(occasion))
  removal: Removal = match to {
    :sports => return adviser.send(Server.placing.place(photo.code, photo.spread?.id, @sports))
    :clubs => return adviser.send(Server.placing.place(photo.code, photo.spread?.id, @clubs))
    :queue if photo.pile is not :placed => return adviser.send(Server.placing.restore(photo.code))
    :queue => :take_back(photo.code)
    :dropped => :drop(photo.code)
  }

  adviser.send(
    Server.removing.remove(removal, Seen.of(adviser.send(Server.removing.warning(removal))))
  )
}

fn undo(move: Move?) {
  remove_as_warned(as_adviser(), :undo(move else panic("nothing was moved")))
}

fn fill_sports(book: LetteredBook) {
  for occasion in ["X", "Y"] {
    _ = as_adviser().send(Server.placing.place(offered(occasion, "Coach"), none, book.sports))
  }
}

test "each kind of move is undone once, and all that the staff see is as it was" with scenarios {
  play(() => {
    (book, adviser) = (roomy_book(), as_adviser())
    (from, to): (Target, Target) = each(
      (:queue, :clubs),
      (:queue, :dropped),
      (:sports, :clubs),
      (:sports, :queue),
      (:sports, :dropped),
      (:dropped, :queue),
    )

    _ = book.move("W", from)
    before = (adviser.send(Server.photos.list()), adviser.send(Server.roster.list()))
    move = book.move("W", to)
    undo(move)
    expect (adviser.send(Server.photos.list()), adviser.send(Server.roster.list())) == before
    expect undo(move) fails e and e.message.starts_with("It has been moved since")
  })
}

test "an undo's warning has who would leave the book or come into it, and has to be right"
    with scenarios {
  play(() => {
    (book, adviser) = (roomy_book(), as_adviser())
    placing: Removal = :undo(book.move("V", :clubs) else never)
    harmless = adviser.send(Server.removing.warning(placing))
    dropping: Removal = :undo(book.move("C", :dropped) else never)
    expect harmless.lost.is_empty()
    expect adviser.send(Server.removing.remove(placing, Seen.of(harmless))) fails e
      and e.code == "changed_elsewhere"
    expect adviser.send(Server.removing.warning(placing)).lost.map(it => it.name) == ["Cy Moreau"]
    expect layout() == "AB V W"

    remove_as_warned(adviser, placing)
    expect missing() == ["Cy", "Omar"]
    expect adviser.send(Server.removing.warning(dropping)).gained.map(it => it.name)
      == ["Cy Moreau"]
  })
}

type Detour = moved | taken_back | dropped | traded | swapped

test "a move isn't undone once someone has moved the photo, even if it has come back"
    with scenarios {
  play(() => {
    (book, other) = (roomy_book(), invited("flo").0)
    move = book.move("V", :clubs)
    (v, a) = (book.spot("V"), book.spot("A"))
    match each(Detour.all) {
      :moved => _ = book.move("V", :sports)
      :taken_back => _ = book.move("V", :queue)
      :dropped => _ = (book.move("V", :dropped), book.move("V", :queue))
      :traded => other.send(Server.placing.trade(v, a))
      :swapped => remove_as_warned(other, :swap(book.swap("W", "V")))
    }

    _ = book.move("V", :clubs)
    before = layout()
    expect undo(move) fails e and e.message == "It has been moved since, and is now on “Clubs”."
    expect layout() == before
  })
}

test "a move says where the photo really was, and is none if it had already been made"
    with scenarios {
  play(() => {
    (book, editor) = (roomy_book(), invited("ed").0)
    dropping: Removal = :drop(book.codes["A"])
    seen = Seen.of(editor.send(Server.removing.warning(dropping)))
    _ = book.move("A", :clubs)
    undo(editor.send(Server.removing.remove(dropping, seen)))
    expect layout() == "B AC VW"

    first = book.move("W", :dropped)
    expect book.move("W", :dropped) is none and book.move("V", :queue) is none
    undo(first)
    expect layout() == "B AC VW"
  })
}

test "a photo doesn't go back to a spread that's full or has been cut" with scenarios {
  play(() => {
    book = roomy_book()
    move = book.move("A", :clubs)
    fill_sports(book)
    expect undo(move) fails e
      and e.message == "The last slot on “Sports” has been taken, so this photo stays on “Clubs”."
    remove_as_warned(as_adviser(), :cut(book.sports))
    expect undo(move) fails e and e.message == "That spread has been cut."
    expect layout() == " AC BVWXY"
  })
}

test "the move of an earlier offer that had the same code isn't undone" with scenarios {
  play(() => {
    move = roomy_book().move("W", :dropped) else never
    expect undo(Move { ..move, sent_at: move.sent_at - 1h }) fails e
      and e.message == "That offer has been deleted."
    expect occasions_in(as_adviser(), :dropped) == ["W"]
  })
}

test "of an undo and a placing that reach for one photo or a last slot, just one works"
    with scenarios {
  play(() => {
    (book, editors, is_same_photo) =
      (roomy_book(), [invited("ed").0, invited("flo").0], each(true, false))
    removal: Removal = :undo(book.move("A", :queue) else never)
    _ = book.move("C", :sports)
    seen = Seen.of(editors[0].send(Server.removing.warning(removal)))
    (code, spread) = if is_same_photo {
      (book.codes["A"], book.clubs)
    } else {
      (book.codes["W"], book.sports)
    }

    replies = simulate(only: [], () => tasks.map_index(2, i => match i {
      0 => editors[0].post_call(Server.removing.remove(removal, seen))
      else => editors[1].post_call(Server.placing.place(code, none, spread))
    }))

    is_undone = replies[0].status() == 200
    expect is_undone != (replies[1].status() == 200)
    expect layout()
      == if is_undone { "ABC  VW" } else if is_same_photo { "BC A VW" } else { "BCW  AV" }
  })
}

test "a move that's sent again after a crash can still be undone" with scenarios {
  play(() => {
    (book, same_call) = (roomy_book(), as_adviser().with_header("idempotency-key", "k1"))
    moving = Server.placing.place(book.codes["A"], book.sports, book.clubs)
    _ = simulate(() => same_call.post_call(moving))
    kill()
    start([])
    undo(same_call.send(moving))
    expect layout() == "AB C VW" and counts(as_adviser()).map(it => it.1) == [2, 2, 1, 0]
  })
}

// ## Through the page

const nothing_to_undo = "There's nothing to undo."

test "Z alone puts a placed photo back in the queue, and a second has nothing to undo"
    with scenarios, test_tabs {
  play(() => {
    (_, tab) = (roomy_book(), desk())
    press_each(tab, "j p down enter")
    expect layout() == "AB CV W" and tally() == [3, 2, 2, 0] and chosen(tab) == "W"
    tab.press("z")
    expect layout() == "AB C VW" and tally() == [2, 2, 1, 0] and cursor(tab) == "Queue 2: V"
    expect tab.is_visible("Undone. “V” is back in the queue.")
      and not tab.is_visible(nothing_to_undo)
    tab.press("z")
    expect layout() == "AB C VW" and tab.is_visible(nothing_to_undo)
  })
}

test "Z puts a photo back on its spread from another, from the queue or from the dropped"
    with scenarios, test_tabs {
  play(() => {
    (_, tab) = (roomy_book(), desk())
    (occasion, to): (Str, Target) = each(("A", :clubs), ("B", :queue), ("B", :dropped))
    move_at(tab, occasion, to)
    expect layout() != "AB C VW"
    if to is :queue { press_each(tab, "g q") }
    tab.press("z")
    expect layout() == "AB C VW"
      and tally() == [2, 2, 1, 0]
      and cursor(tab) == "Placed 3: {occasion}"
    expect tab.is_visible("Undone. “{occasion}” is back on Sports.")
    ben = as_adviser().send(Server.roster.list()).first_where(it => it.name == "Ben Wright")
    expect ben?.pages == some([4])
  })
}

test "Z is a letter in the search box, and outside it clears a search that would hide the photo"
    with scenarios, test_tabs {
  play(() => {
    (_, tab) = (roomy_book(), desk())
    move_at(tab, "W", :dropped)
    press_each(tab, "/ z")
    expect tab.value("Search offers") == "z" and layout() == "AB C V"
    tab.press("enter")
    tab.press("z")
    wait(5s)
    expect tab.value("Search offers") == "" and cursor(tab) == "Queue 2: W"
    expect tab.texts(css("tr[aria-current] .gain b")) == ["+1"]
      and tab.texts(css("tr[aria-current] .chip.missing")) == ["Omar Haddad"]
  })
}

test "Z clears a search or a student only if that would hide the photo" with scenarios, test_tabs {
  set_time_limit(2m)
  play(() => {
    (_, tab) = (roomy_book(), desk())
    (student, search) = (each("Ana Tanaka", "Cy Moreau"), each("wright", "haddad"))
    move_at(tab, "B", :queue)
    tab.click("All 4")
    tab.click(css(".student .name", text: student))
    tab.type("Search offers", search)
    press_each(tab, "enter g d z")
    expect cursor(tab).ends_with(": B") and chosen(tab) == "B"
    expect tab.is_visible("Show everyone's photos") == (student == "Ana Tanaka")
    expect tab.value("Search offers") == if search == "wright" { search } else { "" }
  })
}

test "Z drops again a photo that was sent back from the dropped" with scenarios, test_tabs {
  play(() => {
    (_, tab, occasion) = (roomy_book(), desk(), each("V", "W"))
    move_at(tab, occasion, :dropped)
    move_at(tab, occasion, :queue)
    press_each(tab, "g q z")
    expect occasions_in(as_adviser(), :dropped) == [occasion]
      and cursor(tab) == "Dropped 1: {occasion}"
    expect tab.is_visible("Undone. “{occasion}” is back with the dropped photos.")
  })
}

test "Z outlasts ticks, matches and a canceled drop, keeps them, and goes back only one move"
    with scenarios, test_tabs {
  play(() => {
    (_, tab) = (roomy_book(), desk())
    move_at(tab, "W", :dropped)
    move_at(tab, "V", :clubs)
    go_to(tab, "V")
    press_each(tab, "i a")
    tab.type("Search the roster", "ben")
    press_each(tab, "enter u y")  // Ana's match is undone, and made again.
    go_to(tab, "C")
    press_each(tab, "d")
    tab.click("Keep it")
    press_each(tab, "z")
    expect cursor(tab) == "Queue 1: V" and not tab.is_checked("Picture handed in")
    expect tab.texts(css("tr[aria-current] .chip")) == ["Ana Tanaka", "Cy Moreau", "Ben Wright"]
    press_each(tab, "z")
    expect layout() == "AB C V" and tab.is_visible(nothing_to_undo)
  })
}

test "Z leaves alone what another editor has done to another photo" with scenarios, test_tabs {
  play(() => {
    (book, tab) = (roomy_book(), desk())
    move_at(tab, "V", :clubs)
    _ = book.move("W", :dropped)
    press_each(tab, "z")
    expect layout() == "AB C V" and occasions_in(as_adviser(), :dropped) == ["W"]
  })
}

test "Z does nothing if the photo has been moved or deleted, and says why"
    with scenarios, test_tabs {
  play(() => {
    (book, tab, pause) = (roomy_book(), desk(), each(0s, 5s))
    move_at(tab, "V", :clubs)
    _ = book.move("V", :sports)
    wait(pause)
    tab.press("z")
    expect layout() == "ABV C W" and cursor(tab) == "Queue 1: W"
    expect tab.is_visible(
      "Can't undo your move of “V”. It has been moved since, and is now on “Sports”."
    )

    move_at(tab, "W", :dropped)
    as_adviser().send(Server.school.delete_dropped(Seen.of([book.codes["W"]])))
    wait(pause)
    tab.press("z")
    expect layout() == "ABV C "
      and tab.is_visible("Can't undo your move of “W”. That offer has been deleted.")
  })
}

type Ending = trade | swap | drop_picked | reload | leave_by_link | leave_and_go_back

test "a trade, a swap, dropping picked photos, a reload or leaving ends the undo"
    with scenarios, test_tabs {
  play(() => {
    (_, tab, ending) = (roomy_book(), desk(), each(Ending.all))
    move_at(tab, "V", :clubs)
    match ending {
      :trade | :swap => {
        go_to(tab, "A")
        press_each(tab, if ending is :trade { "s down enter" } else { "s enter enter" })
      }
      :drop_picked => press_each(tab, "x shift+d tab enter")
      :reload => tab.reload()
      :leave_by_link | :leave_and_go_back => {
        tab.click("Roster")
        if ending is :leave_by_link { tab.click("Review") } else { tab.back() }
      }
    }

    press_each(tab, "z")
    expect tab.is_visible(nothing_to_undo)
      and layout() == match ending {
        :trade => "BC AV W"
        :swap => "BW CV A"
        :drop_picked => "AB CV "
        else => "AB CV W"
      }
  })
}

test "each tab has its own last move" with scenarios, test_tabs {
  play(() => {
    (_, editor) = (roomy_book(), invited("ed").0)
    (first, second) = (editor.open_tab("/review"), editor.open_tab("/review"))
    move_at(first, "V", :clubs)
    press_each(second, "z")
    expect second.is_visible(nothing_to_undo) and layout() == "AB CV W"
    press_each(first, "z")
    expect layout() == "AB C VW"
  })
}

test "Z is among the keys and the commands, even with no photo under the cursor"
    with scenarios, test_tabs {
  play(() => {
    (_, tab) = (roomy_book(), desk())
    move_at(tab, "V", :clubs)
    press_each(tab, "g d ?")
    expect tab.has_text(css("dialog"), "Undo my last move")
    press_each(tab, "escape ctrl+k")
    tab.type(css("dialog input"), "last move")
    tab.press("enter")
    expect layout() == "AB C VW" and cursor(tab) == "Queue 2: V"
  })
}

test "Z asks first if someone would lose their only appearance" with scenarios, test_tabs {
  play(() => {
    (_, tab) = (roomy_book(), desk())
    move_at(tab, "W", :clubs)
    press_each(tab, "z")
    expect tab.is_visible("Undo your move of “W”?") and tab.is_focused("Keep it")
    expect tab.texts(css(".losses b")) == ["Omar Haddad"]
      and tab.is_visible("It would go back to the queue.")
    press_each(tab, "enter g p")
    expect layout() == "AB CW V"

    press_each(tab, "z tab enter")
    expect layout() == "AB C VW" and cursor(tab) == "Queue 2: W" and tab.count(css("dialog")) == 0
    press_each(tab, "z")
    expect tab.is_visible(nothing_to_undo)
  })
}

test "a refused move or a refused Z leaves the undo for later" with scenarios, test_tabs {
  play(() => {
    (book, tab) = (roomy_book(), desk())
    move_at(tab, "A", :clubs)
    go_to(tab, "W")
    press_each(tab, "p")
    fill_sports(book)
    press_each(tab, "enter")
    expect tab.has_text(css("dialog"), "so this photo stays in the queue")
    press_each(tab, "escape z")
    expect tab.is_visible(
      "Can't undo your move of “A”. The last slot on “Sports” has been taken, so this photo stays on “Clubs”."
    )

    _ = book.move("X", :dropped)
    press_each(tab, "z")
    expect layout() == "ABY C VW" and cursor(tab) == "Placed 4: A"
  })
}

test "there's nothing to undo if someone else had already made the move" with scenarios, test_tabs {
  play(() => {
    (book, tab) = (roomy_book(), desk())
    move_at(tab, "A", :clubs)
    go_to(tab, "V")
    press_each(tab, "d")
    _ = book.move("V", :dropped)
    press_each(tab, "enter z")
    expect tab.is_visible(nothing_to_undo) and layout() == "B AC W"
  })
}

test "Z brings a photo into view that's far down its pile" with scenarios, test_tabs {
  set_time_limit(2m)
  play(() => {
    tab = with_sample().open_tab("/review")
    tab.resize(1280, 700)
    for _ in 0..20 { tab.press("j") }
    (occasion, search) = (chosen(tab), each("", "zz"))
    press_each(tab, "d")
    wait(1s)
    tab.click("Drop it")
    tab.type("Search offers", search)
    press_each(tab, "enter g p z")
    wait(1s)
    (row, table) = (tab.bounding_box(css("tr[aria-current]")), tab.bounding_box(css(".offers")))
    expect cursor(tab).ends_with(": {occasion}") and row.overlaps(table)
  })
}

// ## On a bad network

test "a Z that's pressed ahead of the server undoes that move, and never an earlier one"
    with scenarios, test_tabs {
  set_time_limit(2m)
  play(() => {
    (_, tab) = (roomy_book(), desk())
    move_at(tab, "V", :clubs)
    go_to(tab, "A")
    keys = each("b z", "p enter escape z")
    match each(0..3) {
      0 => tab.set_network(:late_request(1s))
      1 => tab.set_network(:lost_reply(1))
      else => tab.set_network(:late_request(1s), only: "/_calls/")
    }

    press_at_once(tab, keys)
    wait(4s)
    expect layout() == "AB CV W" and tab.is_visible("Undone. “A” is back on Sports.")
  })
}

test "a waiting Z does nothing if its move isn't made, or if another has been begun"
    with scenarios, test_tabs {
  play(() => {
    (book, tab, is_refused) = (roomy_book(), desk(), each(true, false))
    move_at(tab, "V", :clubs)
    go_to(tab, "A")
    tab.set_network(:late_request(1s))
    press_at_once(tab, "p enter escape z")
    if is_refused { _ = book.move("A", :dropped) } else { press_at_once(tab, "j b") }

    wait(10s)
    expect layout() == if is_refused { "B CV W" } else { " ACV BW" }
    tab.press("z")
    expect layout() == if is_refused { "B C VW" } else { "B ACV W" }
  })
}

test "a slow undo leaves a dialog that has been opened since, and the move that's made in it"
    with scenarios, test_tabs {
  play(() => {
    (_, tab) = (roomy_book(), desk())
    move_at(tab, "V", :clubs)
    tab.set_network(:late_request(1s))
    press_at_once(tab, "z p")
    wait(each(0s, 3s))
    tab.press("enter")
    wait(10s)
    expect layout() == "ABW C V" and tab.count(css("dialog")) == 0
    tab.press("z")
    expect tab.is_visible("Undo your move of “W”?")
  })
}

test "an undo whose reply is lost is made once, and says so" with scenarios, test_tabs {
  play(() => {
    (_, tab) = (roomy_book(), desk())
    move_at(tab, "V", :clubs)
    tab.set_network(:lost_reply(1))
    press_at_once(tab, "z z")
    expect becomes_true(20s, () => tab.is_visible("Undone. “V” is back in the queue."))
    expect layout() == "AB C VW" and cursor(tab) == "Queue 2: V"
  })
}

test "after a move that may have been saved, Z doesn't undo the one before"
    with scenarios, test_tabs {
  play(() => {
    (_, tab) = (roomy_book(), desk())
    move_at(tab, "V", :clubs)
    go_to(tab, "A")
    tab.set_network(:lost_reply(1000))
    tab.press("b")
    wait(2m)
    tab.set_network(:ok)
    press_each(tab, "z")
    expect tab.is_visible(nothing_to_undo) and layout() == "B CV AW"
  })
}

// ## Against a model, which is written from Z's rules in NOTES.md

type Letter = a | v | w
type Step = mine(Letter, Target) | theirs(Letter, Target) | tick(Letter) | z
type Steps = List<Step> where it.size <= 6

fn Letter.occasion(self) -> Text { @name.upper_ascii() }

fn target_of(photo: OfferedPhoto) -> Target {
  Target.from_name((photo.spread?.title else photo.pile.name).lower_ascii()) else never
}

// `last` has my last move's photo and where it was, until someone else moves that photo.
data Model { places: Map<Text, Target>, unticked: Set<Text>, last: (Text, Target)? }

fn Model.has_room(self, target: Target) -> Bool {
  target is :queue | :dropped or @places.count((_, it) => it == target) < 3
}

fn Model.can_move(self, occasion: Str, to: Target) -> Bool {
  from = @places[occasion]
  from != to and @has_room(to) and (from is not :dropped or to is :queue)
}

fn Model.undo(edit self) {
  (occasion, from) = copy @last else return
  if not @has_room(from) { return }
  @places[occasion] = from
  @last = none
}

test "whatever two editors do, Z takes back just my last move" (steps: Steps)
    with scenarios, test_tabs {
  set_time_limit(5m)
  play(() => {
    (book, tab, adviser) = (roomy_book(), desk(), as_adviser())
    places = Map.of(adviser.send(Server.photos.list()), it => (Text(it.occasion), target_of(it)))
    var model = Model { places, unticked: Set(), last: none }
    for step in steps + [Step.z, Step.z] {
      match step {
        :mine(letter, to) if model.can_move(letter.occasion(), to) => {
          move_at(tab, letter.occasion(), to)
          model.last = (letter.occasion(), model.places[letter.occasion()])
          model.places[letter.occasion()] = to
        }
        :theirs(letter, to) if model.can_move(letter.occasion(), to) => {
          _ = book.move(letter.occasion(), to)
          if model.last?.0 == letter.occasion() { model.last = none }
          model.places[letter.occasion()] = to
        }
        :tick(letter) => {
          adviser.send(Server.placing.set_handed_in(book.codes[letter.occasion()], false))
          _ = model.unticked.add(letter.occasion())
        }
        :z => {
          press_each(tab, "z")
          if tab.count(css("dialog")) > 0 { press_each(tab, "tab enter") }
          model.undo()
        }
        else => continue
      }

      for photo in adviser.send(Server.photos.list()) {
        expect target_of(photo) == model.places[photo.occasion]
        expect photo.is_handed_in != model.unticked.has(photo.occasion)
        expect photo.names.all(name => name.identity is :student(_))
      }
    }
  })
}

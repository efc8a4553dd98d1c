import calls { Seen }
import tasks
import test_tabs { BrowserTab, css }
import server/scenarios { TestClient, anonymous, becomes_true, kill, start, wait }
import ./account { as_adviser }
import ./at_desk { desk, press_at_once, press_each }
import ./example_books { full_book, layout, placed, roomy_book }
import ./families { NewOffer, new_offer, offered }
import ./main { play }
import ./matching { counts }
import ./people { invited }
import ./photos { occasions_in }
import ./removing { remove_as_warned }
import ./roster
import ./school
import ./spreads { added_spread }

fn filled(staff: TestClient) -> List<Int> {
  staff.send(Server.spreads.list()).map(spread => spread.filled)
}

test "of four editors who reach for the last slot at once, exactly one gets it" with scenarios {
  play(() => {
    simulate(only: [], () => {
      adviser = as_adviser()
      (spread, other) = (added_spread("Field day", 2, slots: 2), added_spread("Clubs", 4, slots: 4))
      _ = adviser.send(Server.placing.place(offered("Relay", "Bo"), none, spread))
      editors = ["a", "b", "c", "d"].map(name => invited(name).0)
      codes = editors.map(_ => offered("Tug of war", "Cy"))
      replies =
        tasks.map_index(4, i => editors[i].post_call(Server.placing.place(codes[i], none, spread)))
      expect replies.count(reply => reply.status() == 200) == 1
      expect replies.count(reply => reply.contains("this photo stays in the queue")) == 3

      // Placing a photo from the queue works only if it's still there.
      for i, reply in replies {
        if reply.status() != 200 {
          _ = adviser.send(Server.placing.place(codes[i], none, other))
        }
      }

      expect filled(adviser) == [2, 3]
    })
  })
}

// This has less to set up, so it's run in more orders.
test "the loser of a race for the last slot is left in the queue" with scenarios {
  play(() => {
    (adviser, spread) = (as_adviser(), added_spread("Field day", 2, slots: 1))
    occasions: List<Text> = ["Relay", "Tug of war"]
    calls = occasions.map(occasion => Server.placing.place(offered(occasion, "Bo"), none, spread))
    replies = simulate(only: [], () => tasks.map(calls, call => adviser.post_call(call)))
    winner = replies.find_where(reply => reply.status() == 200) else panic("nobody got the slot")
    expect replies[1 - winner].contains("this photo stays in the queue")
    expect occasions_in(adviser, :placed) == [occasions[winner]]
    expect occasions_in(adviser, :queue) == [occasions[1 - winner]]
  })
}

test "a photo moves between spreads, but not from a screen that's out of date" with scenarios {
  play(() => {
    (adviser, code) = (as_adviser(), offered("Relay", "Bo"))
    (first, second) = (added_spread("Field day", 2, slots: 1), added_spread("Clubs", 4, slots: 1))
    _ = adviser.send(Server.placing.place(code, none, first))
    expect adviser.send(Server.placing.place(code, none, second)) fails e
      and e.message == "Someone else has just moved that photo. It's on “Field day”."
    expect adviser.send(Server.placing.restore(code)) fails e and e.kind is :invalid
    _ = adviser.send(Server.placing.place(code, first, second))
    expect filled(adviser) == [0, 1]
    expect adviser.send(Server.placing.place("XX-000", none, first)) fails e
      and e.kind is :not_found
  })
}

test "a photo is placed once, even if the call is sent again after a crash" with scenarios {
  play(() => {
    (adviser, spread) = (as_adviser(), added_spread("Field day", 2, slots: 1))
    same_call = adviser.with_header("idempotency-key", "k1")
    placing = Server.placing.place(offered("Relay", "Bo"), none, spread)
    _ = simulate(() => same_call.post_call(placing))
    kill()
    start([])
    _ = same_call.send(placing)
    expect filled(adviser) == [1]
  })
}

// ## Through the page

test "the editor who loses the last slot is told, and can choose another spread"
    with scenarios, test_tabs {
  play(() => {
    _ = (added_spread("Field day", 2, slots: 1), added_spread("Clubs", 4, slots: 2))
    _ = (offered("Relay", "Bo"), offered("Tug of war", "Cy"))
    (ed, flo) = (invited("ed").0.open_tab("/review"), invited("flo").0.open_tab("/review"))
    flo.click(css(".occasion", text: "Tug of war"))
    for tab in [ed, flo] { tab.click("Place") }
    expect flo.texts(css("[role=option]"))
      == ["Field day pp. 2–3 1 slot left", "Clubs pp. 4–5 2 slots left"]
    expect flo.is_visible("1 name won't count until confirmed.")

    // Flo chooses first, on a slow connection, and Ed's request overtakes hers.
    flo.set_network(:late_request(2s))
    flo.press("enter")
    ed.press("enter")
    told = "The last slot on “Field day” has been taken, so this photo stays in the queue."
    expect becomes_true(10s, () => flo.is_visible(told))
    expect occasions_in(as_adviser(), :queue) == ["Tug of war"]
    expect flo.texts(css("[role=option]"))[0] == "Field day pp. 2–3 Full"

    flo.set_network(:ok)
    flo.press("enter")
    expect filled(as_adviser()) == [1, 1]
  })
}

test "the cursor stays on its photo when someone else places it" with scenarios, test_tabs {
  play(() => {
    (spread, relay) = (added_spread("Field day", 2, slots: 1), offered("Relay", "Bo"))
    _ = offered("Tug of war", "Cy")
    tab = invited("ed").0.open_tab("/review")
    _ = as_adviser().send(Server.placing.place(relay, none, spread))
    expect becomes_true(5s, () => tab.texts(css(".occasion")) == ["Tug of war"])
    expect tab.texts(css(".panel h2")) == ["Relay"] and tab.is_visible("On Field day")
  })
}

test "the loser's photo stays in the queue, though their page has heard that the slot is gone"
    with scenarios, test_tabs {
  play(() => {
    (wanted, _) = (added_spread("Field day", 2, slots: 1), added_spread("Clubs", 4, slots: 2))
    (_, tug) = (offered("Relay", "Bo"), offered("Tug of war", "Cy"))
    tab = invited("flo").0.open_tab("/review")
    tab.press("p")
    _ = as_adviser().send(Server.placing.place(tug, none, wanted))
    expect becomes_true(5s, () => tab.texts(css("[role=option]"))[0] == "Field day pp. 2–3 Full")
    tab.press("enter")
    expect occasions_in(as_adviser(), :queue) == ["Relay"]
    expect tab.has_text(css("dialog"), "so this photo stays in the queue")
  })
}

test "a spread is found by either of its pages" with scenarios, test_tabs {
  play(() => {
    _ = (added_spread("Art", 2, slots: 1), added_spread("Clubs", 34, slots: 1))
    _ = offered("Relay", "Bo")
    tab = as_adviser().open_tab("/review")
    tab.press("p")
    for (page, title) in [("2", "Art"), ("3", "Art"), ("34", "Clubs"), ("35", "Clubs")] {
      tab.type("Search the spreads", page)
      expect tab.texts(css("[role=option][aria-selected=true] b")) == [title]
    }
  })
}

// ## Trading places

test "two photos trade full spreads, and keep their ticks and everyone's count" with scenarios {
  play(() => {
    (book, editor, unticked) = (full_book(), invited("ed").0, each("A", "D"))
    editor.send(Server.placing.set_handed_in(book.codes[unticked], false))
    counted = counts(editor)
    editor.send(Server.placing.trade(book.spot("A"), book.spot("D")))
    expect layout() == "BD AC WXY" and counts(editor) == counted
    expect editor.send(Server.roster.list()).first_where(it => it.name == "Eli Petrov")?.pages
      == some([4])
    awaited = editor.send(Server.photos.list()).filter(it => not it.is_handed_in)
    expect awaited.map(it => Text(it.occasion)) == [unticked]
  })
}

test "a trade is refused within a spread, or if either photo has moved" with scenarios {
  play(() => {
    (book, adviser) = (full_book(), as_adviser())
    expect adviser.send(Server.placing.trade(book.spot("A"), book.spot(each("A", "B")))) fails e
      and e.message == "They're on the same spread."

    adviser.send(Server.placing.trade(book.spot("A"), book.spot("D")))
    (first, second) = each(("A", "C"), ("C", "A"))
    expect adviser.send(Server.placing.trade(book.spot(first), book.spot(second))) fails e
      and e.message == "Someone else has just moved “A”. It's on “Clubs”."
    expect layout() == "BD AC WXY"
  })
}

test "of a trade and a swap that reach for one photo at once, just one is made" with scenarios {
  play(() => {
    (book, editors) = (full_book(), [invited("ed").0, invited("flo").0])
    removal: removing.Removal = :swap(book.swap("W", "A"))
    seen = Seen.of(editors[0].send(Server.removing.warning(removal)))
    replies = simulate(only: [], () => tasks.map_index(2, i => match i {
      0 => editors[0].post_call(Server.placing.trade(book.spot("A"), book.spot("D")))
      else => editors[1].post_call(Server.removing.remove(removal, seen))
    }))

    winner = replies.find_where(reply => reply.status() == 200) else panic("neither was made")
    expect replies[1 - winner].contains("just moved “A”")
    expect layout() == ["BD AC WXY", "BW CD AXY"][winner]
  })
}

test "a crash leaves a trade whole or unmade, and sending it again makes it once" with scenarios {
  play(() => {
    (book, same_call) = (full_book(), as_adviser().with_header("idempotency-key", "k1"))
    trading = Server.placing.trade(book.spot("A"), book.spot("D"))
    _ = simulate(() => same_call.post_call(trading))
    kill()
    start([])
    expect layout() is "AB CD WXY" | "BD AC WXY"
    same_call.send(trading)
    expect layout() == "BD AC WXY"
  })
}

// ## Dropping several photos

// Omar and Ana are missing, and Bo is in the book. A and B are of Omar, and C and D of Ana.
data FourPhotos { codes: Map<Text, Text>, spread: Text }

fn four_photos() -> FourPhotos {
  _ = as_adviser().send(Server.roster.add("Omar,Haddad,7\nAna,Tanaka,7\nBo,Li,6"))
  spread = added_spread("Clubs", 2, slots: 3)
  _ = placed("Chess", ["Bo"], spread)
  var codes = Map<Text, Text>()
  for occasion in ["A", "B"] { codes[occasion] = offered(occasion, "Omar Haddad, Bo Li") }
  for occasion in ["C", "D"] { codes[occasion] = offered(occasion, "Ana Tanaka") }
  FourPhotos { codes, spread }
}

fn FourPhotos.pick(self, tab: BrowserTab, occasions: [Str]) {
  for occasion in occasions { tab.click("Pick {occasion}, {@codes[occasion]}") }
}

test "of a drop and a placing that reach for one photo at once, just one works" with scenarios {
  play(() => {
    (book, editors) = (four_photos(), [invited("ed").0, invited("flo").0])
    (a, c) = (book.codes["A"], book.codes["C"])
    replies = simulate(only: [], () => tasks.map_index(2, i => match i {
      0 => editors[0].post_call(Server.placing.drop_waiting([a, c]))
      else => editors[1].post_call(Server.placing.place(c, none, book.spread))
    }))

    is_dropped = replies[0].status() == 200
    expect is_dropped != (replies[1].status() == 200)
    expect occasions_in(editors[0], :dropped).join("") == if is_dropped { "AC" } else { "" }
  })
}

test "several photos are dropped once, even if the call is sent again after a crash"
    with scenarios {
  play(() => {
    (book, same_call) = (four_photos(), as_adviser().with_header("idempotency-key", "k1"))
    dropping = Server.placing.drop_waiting([book.codes["A"], book.codes["C"]])
    _ = simulate(() => same_call.post_call(dropping))
    kill()
    start([])
    expect occasions_in(as_adviser(), :dropped).size is 0 | 2
    same_call.send(dropping)
    expect occasions_in(as_adviser(), :dropped) == ["A", "C"]
  })
}

const none_dropped = "1 photo that you picked has left the queue, so none were dropped."

test "picked photos are dropped together, or not at all if one has left the queue"
    with scenarios, test_tabs {
  play(() => {
    (book, other) = (four_photos(), invited("flo").0)
    tab = invited("ed").0.open_tab("/review")
    book.pick(tab, ["A", "B", "C"])
    tab.click("Drop 3 photos")
    expect tab.texts(css("dialog h2")) == ["Drop 3 photos?"]
    expect tab.texts(css("dialog li b")) == ["Omar Haddad"] and tab.is_focused("Keep them")

    _ = other.send(Server.placing.place(book.codes["C"], none, book.spread))
    wait(each(0s, 5s))
    tab.click("Drop them")
    expect tab.is_visible(none_dropped) and occasions_in(other, :dropped).is_empty()

    // A and B are still picked.
    wait(1s)
    tab.click("Drop 2 photos")
    wait(1s)
    tab.click("Drop them")
    expect occasions_in(other, :dropped) == ["A", "B"] and not tab.is_visible(none_dropped)
    expect occasions_in(other, :placed) == ["Chess", "C"] and occasions_in(other, :queue) == ["D"]
    expect tab.texts(css(".panel h2")) == ["D"] and tab.count(css(".picks")) == 0

    press_at_once(tab, "g d b")
    expect occasions_in(other, :dropped) == ["B"]
  })
}

test "Enter keeps a picked photo that's someone's only chance" with scenarios, test_tabs {
  play(() => {
    (book, tab) = (roomy_book(), desk())
    press_each(tab, "x shift+d")
    expect tab.texts(css("dialog h2")) == ["Drop 1 photo?"] and tab.is_focused("Keep it")
    expect tab.is_visible("1 missing student would lose their only chance")
    expect tab.texts(css(".losses li")) == ["Omar Haddad Grade 7"]
    press_each(tab, "enter")
    expect layout() == "AB C VW" and tab.count(css("dialog")) == 0
    expect tab.is_checked("Pick W, {book.codes["W"]}")
  })
}

test "Enter drops a picked photo that's nobody's only chance" with scenarios, test_tabs {
  play(() => {
    (_, tab) = (roomy_book(), desk())
    press_each(tab, "j x shift+d")
    expect tab.is_visible("Nobody would lose their only chance.") and tab.is_focused("Drop it")
    press_each(tab, "enter")
    expect occasions_in(as_adviser(), :dropped) == ["V"] and tab.is_visible("Dropped 1 photo.")
  })
}

test "a picked photo that has come back to the queue is dropped with the rest"
    with scenarios, test_tabs {
  play(() => {
    (book, other) = (four_photos(), as_adviser())
    tab = invited("ed").0.open_tab("/review")
    book.pick(tab, ["A", "C"])
    remove_as_warned(other, :drop(book.codes["C"]))
    wait(5s)
    _ = other.send(Server.placing.restore(book.codes["C"]))
    wait(5s)
    press_at_once(tab, "shift+d enter")
    expect occasions_in(other, :dropped) == ["A", "C"]
  })
}

test "all that a search finds are dropped by the keys alone, apart from later offers"
    with scenarios, test_tabs {
  play(() => {
    junk = Server.families.offer_photo(NewOffer { ..new_offer("Junk", "x"), sender: "zzjunk" })
    _ = four_photos()
    for _ in 0..60 { _ = anonymous().send(junk) }
    tab = as_adviser().open_tab("/review")
    tab.press("/")
    tab.type("Search offers", "zzjunk")
    press_at_once(tab, "enter shift+x")

    _ = anonymous().send(junk)
    expect becomes_true(5s, () => tab.texts(css("[role=tab]"))[0] == "Queue 65")
    tab.press("shift+d")
    expect tab.texts(css("dialog h2")) == ["Drop 60 photos?"] and tab.is_focused("Drop them")
    wait(1s)
    tab.press("enter")
    expect occasions_in(as_adviser(), :queue) == ["A", "B", "C", "D", "Junk"]
  })
}

type Departure = stays | is_placed | is_dropped | is_deleted

test "whatever is picked, and whatever becomes of C, just those are dropped or else none" (
  picks: (Bool, Bool, Bool, Bool),
  departure: Departure,
  is_before_asking: Bool,
) with scenarios, test_tabs {
  set_time_limit(5m)
  play(() => {
    (book, other, (a, b, c, d)) = (four_photos(), as_adviser(), picks)
    picked = [("A", a), ("B", b), ("C", c), ("D", d)].filter(it => it.1).map(it => it.0)
    tab = as_adviser().open_tab("/review")
    for is_picked in [a, b, c, d] {
      if is_picked { tab.press("x") }
      tab.press("j")
    }

    if not is_before_asking { tab.press("shift+d") }
    match departure {
      :stays => {}
      :is_placed => _ = other.send(Server.placing.place(book.codes["C"], none, book.spread))
      :is_dropped | :is_deleted => remove_as_warned(other, :drop(book.codes["C"]))
    }

    if departure is :is_deleted {
      other.send(Server.school.delete_dropped(Seen.of([book.codes["C"]])))
    }

    wait(5s)
    if is_before_asking { tab.press("shift+d") }
    expect tab.count(css("dialog")) == Int(not picked.is_empty())
    if picked.is_empty() { return }

    var named = List<Text>()
    if d and (c or departure is not :stays) { named.push("Ana Tanaka") }
    if a and b { named.push("Omar Haddad") }
    expect tab.texts(css("dialog li b")) == named
    expect tab.is_focused(css("dialog .answers button:first-child")) != named.is_empty()
    expect tab.texts(css("dialog h2")) == ["Drop {picked.size.with_noun("photo", "photos")}?"]

    (waiting, dropped) = (occasions_in(other, :queue), occasions_in(other, :dropped))
    counted = counts(other)
    wait(1s)
    tab.click(css("dialog .answers button:last-child"))
    is_refused = c and departure is not :stays
    gone = picked.filter(_ => not is_refused).map(it => Text(it))
    expect tab.is_visible(none_dropped) == is_refused
    expect occasions_in(other, :dropped) == (dropped + gone).sorted()
    expect occasions_in(other, :queue).sorted() == waiting.filter(it => not gone.has(it)).sorted()
    expect counts(other) == counted
  })
}

test "picks last through a search, which says how many it hides, until they're unpicked"
    with scenarios, test_tabs {
  play(() => {
    (book, tab) = (four_photos(), as_adviser().open_tab("/review"))
    book.pick(tab, ["A", "B", "B"])
    tab.press("/")
    expect tab.is_focused("Search offers")  // The keys still work from a checkbox.
    tab.type("Search offers", "tanaka")
    tab.click("Pick all 2")
    expect tab.texts(css(".picks [role=status]")) == ["3 picked, including 1 not in this list"]

    // Only a waiting photo can be picked.
    tab.type("Search offers", "")
    press_at_once(tab, "enter c g p x shift+x shift+d")
    expect tab.count(css(".picks, dialog, td input")) == 0
      and tab.texts(css(".occasion")) == ["Chess"]
  })
}

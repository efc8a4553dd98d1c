import calls { Edit }
import tasks
import test_tabs { css }
import server/scenarios { TestClient, becomes_true, kill, start, wait }
import ./account { as_adviser }
import ./example_books { full_book, layout, missing, small_book }
import ./families { offered }
import ./main { play }
import ./matching { confirm_as, counts }
import ./people { invited }
import ./photos { occasions_in }
import ./placing
import ./roster { enrolled }
import ./spreads { added_spread }

fn who_would_lose(staff: TestClient, removal: Removal) -> List<Text> {
  staff.send(Server.removing.warning(removal)).lost.map(student => student.name)
}

pub fn remove_as_warned(staff: TestClient, removal: Removal) {
  _ = staff.send(
    Server.removing.remove(removal, Seen.of(staff.send(Server.removing.warning(removal))))
  )
}

test "a warning names just those who would lose their only appearance, and changes nothing"
    with scenarios {
  play(() => {
    (book, adviser) = (small_book(), as_adviser())
    (ada, bo) = (enrolled(adviser, "Ada").id, enrolled(adviser, "Bo").id)
    expect who_would_lose(adviser, :drop(book.chess)) == ["Bo Li"]
    expect who_would_lose(adviser, :take_back(book.chess)) == ["Bo Li"]
    expect who_would_lose(adviser, :drop(book.choir)).is_empty()
    expect who_would_lose(adviser, :unmatch(book.chess, 1, bo)) == ["Bo Li"]
    expect who_would_lose(adviser, :unmatch(book.chess, 0, ada)).is_empty()
    expect who_would_lose(adviser, :cut(book.sports)).is_empty()
    expect who_would_lose(adviser, :cut(book.clubs)) == ["Ada Okafor", "Bo Li"]
    expect counts(adviser) == [("Ada", 2), ("Bo", 1), ("Cy", 2), ("Di", 0)]
  })
}

test "only the adviser cuts a spread, and its photos go back to the queue" with scenarios {
  play(() => {
    (book, adviser, (editor, _)) = (small_book(), as_adviser(), invited("ed"))
    seen = Seen.of(adviser.send(Server.removing.warning(:cut(book.clubs))))
    expect editor.send(Server.removing.remove(:cut(book.clubs), seen)) fails e
      and e.kind is :forbidden
    _ = adviser.send(Server.removing.remove(:cut(book.clubs), seen))
    expect counts(adviser) == [("Ada", 0), ("Bo", 0), ("Cy", 1), ("Di", 0)]
    expect occasions_in(adviser, :queue) == ["Chess", "Choir"]
    expect editor.send(Server.placing.place(book.chess, none, book.clubs)) fails e
      and e.message == "That spread has been cut."
  })
}

test "two editors who each drop one of a student's two photos can't both go unwarned"
    with scenarios {
  play(() => {
    simulate(only: [], () => {
      book = small_book()
      editors = [invited("ed").0, invited("flo").0]
      removals: List<Removal> = [:drop(book.relay), :drop(book.chess)]
      seen = removals.map(it => Seen.of(editors[0].send(Server.removing.warning(it))))
      replies =
        tasks.map_index(2, i => editors[i].post_call(Server.removing.remove(removals[i], seen[i])))
      expect replies.count(reply => reply.status() == 200) == 1
      expect replies.count(reply => reply.contains("The book has changed since you looked")) == 1
      expect counts(editors[0]).has(("Cy", 1))
    })
  })
}

test "a photo that was seen in the queue isn't dropped once someone has placed it" with scenarios {
  play(() => {
    (book, adviser, band) = (small_book(), as_adviser(), offered("Band", "Coach"))
    seen = Seen.of(adviser.send(Server.removing.warning(:drop(band))))
    _ = adviser.send(Server.placing.place(band, none, book.sports))
    expect adviser.send(Server.removing.remove(:drop(band), seen)) fails e
      and e.code == "changed_elsewhere"
    expect occasions_in(adviser, :placed).has("Band")
  })
}

test "a removal is made once, even if the call is sent again after a crash" with scenarios {
  play(() => {
    (book, same_call) = (small_book(), as_adviser().with_header("idempotency-key", "k1"))
    seen = Seen.of(as_adviser().send(Server.removing.warning(:cut(book.clubs))))
    cutting = Server.removing.remove(:cut(book.clubs), seen)
    _ = simulate(() => same_call.post_call(cutting))
    kill()
    start([])
    _ = same_call.send(cutting)
    expect counts(as_adviser()) == [("Ada", 0), ("Bo", 0), ("Cy", 1), ("Di", 0)]
    expect occasions_in(as_adviser(), :queue) == ["Chess", "Choir"]
  })
}

test "a dropped photo frees its slot, and keeps its matches for when it's restored" with scenarios {
  play(() => {
    (book, (editor, _)) = (small_book(), invited("ed"))
    remove_as_warned(editor, :drop(book.chess))
    expect counts(editor) == [("Ada", 1), ("Bo", 0), ("Cy", 1), ("Di", 0)]
    expect remove_as_warned(editor, :take_back(book.chess)) fails e and e.kind is :invalid
    _ = editor.send(Server.placing.restore(book.chess))
    _ = editor.send(Server.placing.place(book.chess, none, book.sports))
    expect counts(editor) == [("Ada", 2), ("Bo", 1), ("Cy", 2), ("Di", 0)]
  })
}

test "a match is only undone if it's still the one that was seen" with scenarios {
  play(() => {
    (book, adviser) = (small_book(), as_adviser())
    undoing: Removal = :unmatch(book.chess, 1, enrolled(adviser, "Bo").id)
    remove_as_warned(adviser, undoing)
    confirm_as(adviser, book.chess, 1, "Di")
    expect remove_as_warned(adviser, undoing) fails e and e.message.contains("changed that match")
    expect counts(adviser) == [("Ada", 2), ("Bo", 0), ("Cy", 2), ("Di", 1)]
  })
}

// ## Swaps

const losses_changed = "Who this swap would leave out has changed, so nothing was done."
const gains_changed = "Who this swap would bring in has changed, so nothing was done."

fn names_of(students: [NamedStudent]) -> List<Text> { students.map(student => student.name) }

test "a swap moves its two photos, which keep their matches and their ticks" with scenarios {
  play(() => {
    (book, editor) = (full_book(), invited("ed").0)
    unticked = each("W", "C")
    editor.send(Server.placing.set_handed_in(book.codes[unticked], false))
    shown = editor.send(Server.removing.warning(:swap(book.swap("W", "C"))))
    expect names_of(shown.gained) == ["Omar Haddad"] and names_of(shown.lost) == ["Dara Okafor"]
    expect layout() == "AB CD WXY"

    _ = editor.send(Server.removing.remove(:swap(book.swap("W", "C")), Seen.of(shown)))
    expect layout() == "AB DW CXY" and counts(editor).map(it => it.1) == [2, 2, 1, 0, 1, 1, 0]
    photos = editor.send(Server.photos.list())
    expect photos.filter(it => not it.is_handed_in).map(it => Text(it.occasion)) == [unticked]
    expect photos.all(
      it => it.occasion == "Y" or it.names.all(name => name.identity is :student(_))
    )
  })
}

test "a swap is refused if its losses have changed" with scenarios {
  play(() => {
    (book, editor) = (full_book(), invited("ed").0)
    removal: Removal = :swap(book.swap("W", "A"))
    seen = Seen.of(editor.send(Server.removing.warning(removal)))
    remove_as_warned(as_adviser(), :swap(book.swap("X", "B")))
    expect editor.send(Server.removing.remove(removal, seen)) fails e
      and e.message == losses_changed
    expect layout() == "AX CD BWY"
      and who_would_lose(editor, removal) == ["Ana Tanaka", "Ben Wright"]
  })
}

test "a swap is refused if its gains have changed, though its losses haven't" with scenarios {
  play(() => {
    (book, editor) = (full_book(), invited("ed").0)
    removal: Removal = :swap(book.swap("W", "C"))
    seen = Seen.of(editor.send(Server.removing.warning(removal)))
    book.confirm_y()
    remove_as_warned(as_adviser(), :swap(book.swap("Y", "A")))
    expect editor.send(Server.removing.remove(removal, seen)) fails e and e.message == gains_changed
    expect layout() == "BY CD AWX" and who_would_lose(editor, removal) == ["Dara Okafor"]
  })
}

test "a swap isn't stopped by another swap, a tick or a corrected name" with scenarios {
  play(() => {
    (book, editor, adviser) = (full_book(), invited("ed").0, as_adviser())
    removal: Removal = :swap(book.swap("W", "C"))
    seen = Seen.of(editor.send(Server.removing.warning(removal)))
    remove_as_warned(adviser, :swap(book.swap("X", "A")))
    adviser.send(Server.placing.set_handed_in(book.codes["W"], false))
    for it in [enrolled(adviser, "Omar"), enrolled(adviser, "Dara")] {
      corrected = roster.Details { ..it.student, last: "Li", grade: 8 }
      _ = adviser.send(Server.roster.update(it.id, Edit.of(it.student, corrected)))
    }

    _ = editor.send(Server.removing.remove(removal, seen))
    expect layout() == "BX DW ACY" and missing() == ["Dara"]
  })
}

test "a swap is refused if either photo has moved, and says which" with scenarios {
  play(() => {
    (book, adviser, band) = (full_book(), as_adviser(), added_spread("Band", 8, slots: 1))
    removal: Removal = :swap(book.swap("W", "A"))
    seen = Seen.of(adviser.send(Server.removing.warning(removal)))
    (moved, is_dropped) = (each("W", "A"), each(false, true))
    if is_dropped {
      remove_as_warned(adviser, :drop(book.codes[moved]))
    } else {
      from: Text? = if moved == "A" { book.sports } else { none }
      _ = adviser.send(Server.placing.place(book.codes[moved], from, band))
    }

    (before, place) = (layout(), if is_dropped { "with the dropped photos" } else { "on “Band”" })
    expect adviser.send(Server.removing.remove(removal, seen)) fails e
      and e.message == "Someone else has just moved “{moved}”. It's {place}."
    expect layout() == before
  })
}

test "of two swaps for one photo and a placing on its spread, just one swap is made"
    with scenarios {
  play(() => {
    (book, editors) = (full_book(), ["a", "b", "c"].map(name => invited(name).0))
    removals: List<Removal> = [:swap(book.swap("W", "A")), :swap(book.swap("X", "A"))]
    seen = removals.map(it => Seen.of(editors[0].send(Server.removing.warning(it))))
    replies = simulate(only: [], () => tasks.map_index(3, i => match i {
      2 => editors[i].post_call(Server.placing.place(book.codes["Y"], none, book.sports))
      else => editors[i].post_call(Server.removing.remove(removals[i], seen[i]))
    }))

    winner = replies.find_where(reply => reply.status() == 200) else panic("neither was made")
    expect replies[1 - winner].contains("just moved “A”")
      and replies[2].contains("stays in the queue")
    expect layout() == ["BW CD AXY", "BX CD AWY"][winner]
  })
}

test "a crash leaves a swap whole or unmade, and sending it again makes it once" with scenarios {
  play(() => {
    (book, same_call) = (full_book(), as_adviser().with_header("idempotency-key", "k1"))
    removal: Removal = :swap(book.swap("W", "C"))
    swapping =
      Server.removing.remove(removal, Seen.of(as_adviser().send(Server.removing.warning(removal))))
    _ = simulate(() => same_call.post_call(swapping))
    kill()
    start([])
    expect layout() is "AB CD WXY" | "AB DW CXY"
    _ = same_call.send(swapping)
    expect layout() == "AB DW CXY"
  })
}

// ## Through the page

test "the warning follows another editor's drop, and stops the next press once"
    with scenarios, test_tabs {
  play(() => {
    (book, adviser) = (small_book(), as_adviser())
    tab = adviser.open_tab("/review?pile=placed&photo={book.chess}")
    tab.click("Drop")
    expect tab.texts(css(".losses li")) == ["Bo Li Grade 6"] and tab.is_focused("Keep it")

    remove_as_warned(invited("ed").0, :drop(book.relay))
    expect becomes_true(5s, () => tab.is_visible("2 students would lose their only appearance"))
    expect tab.texts(css(".losses b")) == ["Bo Li", "Cy Moss"]
    wait(1s)
    tab.click("Drop it")
    expect occasions_in(adviser, :placed) == ["Chess", "Choir"]
    wait(1s)
    tab.click("Drop it")
    expect tab.texts(css(".occasion")) == ["Choir"] and tab.texts(css(".panel h2")) == ["Choir"]
  })
}

test "undoing a match or taking a photo back only asks if someone would lose"
    with scenarios, test_tabs {
  play(() => {
    (book, adviser) = (small_book(), as_adviser())
    tab = adviser.open_tab("/review?pile=placed&photo={book.chess}")
    tab.click("Undo the match for Cy")
    tab.click("Undo the match for Bo")
    expect tab.texts(css(".losses b")) == ["Bo Li"]
    tab.click("Keep it")
    expect counts(adviser) == [("Ada", 2), ("Bo", 1), ("Cy", 1), ("Di", 0)]

    tab.click(css(".occasion", text: "Choir"))
    tab.click("Back to queue")
    tab.click(css(".occasion", text: "Chess"))
    tab.click("Back to queue")
    expect tab.texts(css(".losses b")) == ["Ada Okafor", "Bo Li"]
    tab.click("Send it back")
    expect counts(adviser) == [("Ada", 0), ("Bo", 0), ("Cy", 1), ("Di", 0)]
  })
}

test "dropping a waiting photo says whose only chance it is" with scenarios, test_tabs {
  play(() => {
    _ = (small_book(), offered("Band", "Di Wu, Ada"))
    tab = as_adviser().open_tab("/review")
    tab.click("Drop")
    expect tab.is_visible("It's the only waiting photo that would bring in Di Wu.")
    expect tab.is_focused("Keep it")
    tab.press("escape")

    _ = offered("Picnic", "Di")
    expect becomes_true(5s, () => tab.count(css(".occasion")) == 2)
    tab.press("d")
    expect tab.is_visible("Nobody would lose their only appearance.") and tab.is_focused("Drop it")
  })
}

test "the warning hears that a waiting photo has become someone's only chance"
    with scenarios, test_tabs {
  play(() => {
    (_, _, picnic) = (small_book(), offered("Band", "Di Wu"), offered("Picnic", "Di Wu"))
    tab = invited("ed").0.open_tab("/review")
    tab.press("d")
    remove_as_warned(as_adviser(), :drop(picnic))
    expect becomes_true(5s, () => tab.count(css(".occasion")) == 1)
    expect tab.is_visible("It's the only waiting photo that would bring in Di Wu.")
    tab.press("enter")
    expect occasions_in(as_adviser(), :queue) == ["Band"]
  })
}

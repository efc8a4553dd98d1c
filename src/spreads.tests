import test_tabs { css }
import server/scenarios
import ./account { as_adviser }
import ./example_books { small_book }
import ./families { offered }
import ./main { play }
import ./people { invited }
import ./photos { occasions_in }
import ./placing

// Returns the new spread's id.
pub fn added_spread(title: Title, page: LeftPage, slots: Slots) -> Text {
  as_adviser().send(Server.spreads.add(Plan { title, page, slots }))
}

test "spreads are listed by page, and no two share one" with scenarios {
  play(() => {
    adviser = as_adviser()
    _ = (added_spread("Clubs", 10, slots: 3), added_spread("Field day", 4, slots: 2))
    expect adviser.send(Server.spreads.list()).map(it => it.plan.page) == [4, 10]
    expect added_spread("Band", 10, slots: 1) fails e
      and e.message == "“Clubs” is already on those pages."
  })
}

test "a spread can't shrink below the photos that are on it" with scenarios {
  play(() => {
    (adviser, id) = (as_adviser(), added_spread("Clubs", 2, slots: 3))
    for _ in 0..2 {
      _ = adviser.send(Server.placing.place(offered("Chess", "Bo"), none, id))
    }

    plan = Plan { title: "Clubs", page: 2, slots: 3 }
    expect adviser.send(Server.spreads.update(id, Edit.of(plan, Plan { ..plan, slots: 1 }))) fails e
      and e.message == "It has 2 photos. Take some off it first."

    shrinking = Server.spreads.update(id, Edit.of(plan, Plan { ..plan, slots: 2 }))
    expect invited("ed").0.send(shrinking) fails e and e.kind is :forbidden
    expect adviser.send(shrinking).slots == 2
  })
}

// ## Through the page

test "each spread shows its photos, its room, and who depends on it" with scenarios, test_tabs {
  play(() => {
    (book, (editor, _)) = (small_book(), invited("ed"))
    _ = editor.send(Server.placing.place(offered("Band", "Di, Bo"), none, book.sports))
    editor.send(Server.placing.set_handed_in(book.chess, true))
    tab = editor.open_tab("/spreads")
    expect tab.is_visible("4 of 5 slots filled · 3 pictures not handed in")
    expect tab.texts(css("article header p")) == ["pp. 2–3 · 1 slot left", "pp. 4–5 · Full"]
    expect tab.texts(css(".slot b")) == ["Chess", "Choir", "Relay", "Band"]
      and tab.count(css(".free")) == 1
    expect tab.texts(css(".faces span"))
      == ["Ada Okafor", "Bo Li", "Cy Moss", "Ada Okafor", "Cy Moss"]
    expect tab.texts(css(".sole")) == ["Bo Li"] and tab.is_visible("2 to confirm")
    expect tab.texts(css(".only-here")) == ["The only spread for 2 students"]
    expect tab.texts(css("main button")) == ["Swap", "Swap", "Swap", "Swap"]

    tab.click(css(".slot b", text: "Relay"))
    expect tab.texts(css(".panel h2")) == ["Relay"]
  })
}

test "the adviser adds and edits a spread, and is warned before she cuts one"
    with scenarios, test_tabs {
  play(() => {
    (_, tab) = (small_book(), as_adviser().open_tab("/spreads"))
    tab.click("Add a spread")
    tab.type("Title", "On stage")
    tab.click("Add it")
    tab.click("Edit On stage")
    tab.type("Left page", "9")
    tab.click("Save")
    expect tab.is_visible("A spread starts on an even page, from 2 to 998.")
    tab.type("Left page", "8")
    tab.click("Save")

    tab.click("Cut Clubs")
    expect tab.is_visible("Its 2 photos would go back to the queue.")
    expect tab.texts(css(".losses b")) == ["Ada Okafor", "Bo Li"]
    tab.click("Cut it")
    expect tab.texts(css("article header p")) == ["pp. 4–5 · 1 slot left", "pp. 8–9 · 4 slots left"]
    expect occasions_in(as_adviser(), :queue) == ["Chess", "Choir"]
      and tab.count(css("dialog")) == 0
  })
}

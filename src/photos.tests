import test_tabs { BrowserTab, css }
import server/scenarios { TestClient, becomes_true, wait }
import ./account { as_adviser }
import ./at_desk { chosen, press_at_once }
import ./example_books { roomy_book, small_book }
import ./families { offered }
import ./main { play }
import ./matching { confirm_as, counts }
import ./placing
import ./removing { remove_as_warned }
import ./roster { enrolled }
import ./spreads { added_spread }

pub fn occasions_in(staff: TestClient, pile: Pile) -> List<Text> {
  staff.send(Server.photos.list()).filter(photo => photo.pile == pile).map(photo => photo.occasion)
}

test "the queue reorders as photos are placed and new offers come" with scenarios {
  play(() => {
    adviser = as_adviser()
    _ = adviser.send(Server.roster.add("Elizabeth, Park, 7\nBo, Li, 6\nCy, Moss, 6\nDi, Wu, 6"))
    _ = offered("Choir", "Cy Moss")
    (chess, _) = (offered("Chess", "Liz Park, Bo"), offered("Relay", "Lizzie, Bo Li"))
    expect occasions_in(adviser, :queue) == ["Chess", "Relay", "Choir"]

    // Placing it changes nothing until its names are confirmed.
    _ = adviser.send(Server.placing.place(chess, none, added_spread("Clubs", 2, slots: 1)))
    expect occasions_in(adviser, :queue) == ["Relay", "Choir"]
    confirm_as(adviser, chess, 0, "Elizabeth")
    confirm_as(adviser, chess, 1, "Bo")
    expect occasions_in(adviser, :queue) == ["Choir", "Relay"]

    _ = offered("Band", "Di Wu and Cy")
    expect occasions_in(adviser, :queue) == ["Band", "Choir", "Relay"]
    expect occasions_in(adviser, :placed) == ["Chess"]
  })
}

// ## Through the page

// The queue starts as Chess, Relay, Choir and Picnic.
fn desk_with_four_offers() -> BrowserTab {
  _ = as_adviser()
    .send(Server.roster.add("Elizabeth,Park,7\nBo,Li,6\nCy,Moss,6\nMaya,Chen,6\nMaya,Ruiz,8"))
  _ = (added_spread("Clubs", 2, slots: 2), added_spread("Sports", 4, slots: 1))
  _ = (offered("Picnic", "Grandma"), offered("Choir", "Cy Moss"))
  _ = (offered("Chess", "Liz Park, Maya, Coach, Bo"), offered("Relay", "Lizzie, Bo Li"))
  as_adviser().open_tab("/review")
}

test "the adviser works through the queue with the keys alone" with scenarios, test_tabs {
  play(() => {
    tab = desk_with_four_offers()
    expect tab.texts(css(".occasion")) == ["Chess", "Relay", "Choir", "Picnic"]
    expect tab.texts(css(".gain b")) == ["+2", "+2", "+1"] and tab.count(css(".only-chance")) == 1

    // The second Y does nothing, since two students are called Maya.
    press_at_once(tab, "y y 2 n y i p")
    tab.type("Search the spreads", "spo")
    tab.press("enter")
    expect counts(as_adviser())
      == [("Elizabeth", 1), ("Bo", 1), ("Cy", 0), ("Maya", 0), ("Maya", 1)]
    expect tab.texts(css(".occasion")) == ["Choir", "Picnic", "Relay"] and chosen(tab) == "Choir"

    press_at_once(tab, "j down k d")
    wait(1s)
    tab.press("enter")
    expect tab.texts(css("[role=tab]")) == ["Queue 2", "Placed 1", "Dropped 1"]
      and chosen(tab) == "Relay"

    press_at_once(tab, "g d b g p")
    expect tab.texts(css("[role=tab]")) == ["Queue 3", "Placed 1", "Dropped 0"]
    expect tab.texts(css(".spread")) == ["Sports"] and tab.is_checked("Picture handed in")
    press_at_once(tab, "l l u")
    expect tab.texts(css("td .chip")) == ["Elizabeth Park", "Maya Ruiz", "Coach?", "Bo Li"]
  })
}

test "keys that are pressed ahead of a slow server each reach their own name"
    with scenarios, test_tabs {
  play(() => {
    tab = desk_with_four_offers()
    tab.set_network(:late_request(1s))
    press_at_once(tab, "y 1 n y")
    wait(10s)
    expect tab.texts(css("tr[aria-current] .chip"))
      == ["Elizabeth Park", "Maya Chen", "Coach", "Bo Li"]
  })
}

test "a search finds a photo by a guessed name, and its letters aren't commands"
    with scenarios, test_tabs {
  play(() => {
    tab = desk_with_four_offers()
    press_at_once(tab, "j j / d")
    expect tab.is_focused("Search offers") and tab.count(css("dialog")) == 0
    tab.type("Search offers", "elizabeth")
    wait(1s)
    expect tab.texts(css(".occasion")) == ["Chess", "Relay"] and chosen(tab) == "Chess"
    press_at_once(tab, "enter j ?")
    expect chosen(tab) == "Relay" and tab.has_text(css("dialog"), "Confirm Elizabeth Park")
  })
}

test "the table marks who is missing, and says what each photo would do for them"
    with scenarios, test_tabs {
  play(() => {
    _ = (small_book(), as_adviser().send(Server.roster.add("Eve, Moss, 6, Di")))
    _ = (offered("Band", "Ada, Bo"), offered("Picnic", "Di, Cy"), offered("Hike", "Eve, Bo"))
    tab = as_adviser().open_tab("/review")
    expect tab.texts(css(".occasion")) == ["Hike", "Picnic", "Band"]
    expect tab.texts(css(".gain > :first-child")) == ["+1", "maybe", "nobody new"]
    expect tab.texts(css(".chip.missing")) == ["Eve?", "Di?"]
    expect tab.texts(css(".suggestion .count")) == ["missing", "in 1"]
    expect tab.attribute(css("progress"), "value") == "3"
      and tab.attribute(css("progress"), "max") == "5"
  })
}

test "of two doubtful photos, the one whose name fits more missing students comes first"
    with scenarios, test_tabs {
  play(() => {
    (_, adviser) = (roomy_book(), as_adviser())
    _ = adviser.send(Server.roster.add("Ida,Bell,7\nIda,Cole,7\nSam,Dunn,7\nSam,Eng,7\nSam,Fox,7"))
    _ = offered("Of Ida", "Ida")
    wait(1m)
    _ = offered("Of Sam", "Sam")
    tab = adviser.open_tab("/review")
    expect tab.texts(css(".occasion")) == ["W", "Of Sam", "Of Ida", "V"]
    expect tab.texts(css(".gain > :first-child")) == ["+1", "maybe", "maybe", "nobody new"]
  })
}

test "the keys work on arrival by a link, and the palette moves a placed photo"
    with scenarios, test_tabs {
  play(() => {
    (_, tab) = (small_book(), as_adviser().open_tab("/roster"))
    tab.click("Review")
    press_at_once(tab, "g p j ctrl+k")
    tab.type(css("dialog input"), "place the photo")
    tab.press("enter")
    expect tab.texts(css("[role=option] b")) == ["Sports"]
    wait(1s)
    tab.press("enter")
    expect tab.texts(css(".occasion")) == ["Chess", "Choir", "Relay"]
    expect tab.texts(css(".spread")) == ["Clubs", "Sports", "Sports"]
    tab.press("k")
    expect chosen(tab) == "Chess"
  })
}

// ## With someone else at work

type Meddling = nothing | matches_the_name | fills_a_spread | frees_a_slot | brings_in_maya

// Art is full, and Clubs has one slot. The cursor is on Chess, whose first name is Mimi.
data SharedDesk { tab: BrowserTab, chess: Text, mural: Text, spare: Text, clubs: Text }

fn shared_desk() -> SharedDesk {
  _ = as_adviser().send(Server.roster.add("Bo,Li,6\nMaya,Chen,6\nMaya,Ruiz,8"))
  (art, clubs) = (added_spread("Art", 2, slots: 1), added_spread("Clubs", 4, slots: 1))
  _ = added_spread("Sports", 6, slots: 2)
  (chess, mural) = (offered("Chess", "Mimi, Bo Li"), offered("Mural", "Grandma"))
  spare = offered("Spare", "Bo Li")
  _ = as_adviser().send(Server.placing.place(mural, none, art))
  SharedDesk { tab: as_adviser().open_tab("/review"), chess, mural, spare, clubs }
}

// Makes another editor's change, and waits until the page has heard of it.
fn SharedDesk.meddle(self, meddling: Meddling) {
  other = as_adviser()
  match meddling {
    :nothing => {}
    :matches_the_name => other.send(Server.matching.confirm(@chess, 0, none))
    :fills_a_spread => _ = other.send(Server.placing.place(@spare, none, @clubs))
    :frees_a_slot => remove_as_warned(other, :take_back(@mural))
    :brings_in_maya => other.send(Server.matching.add_student(@mural, enrolled(other, "Maya").id))
  }

  _ = other.send(Server.roster.add("Zed,Last,12"))
  expect becomes_true(5s, () => @tab.texts(css(".student .name")).has("Zed Last"))
}

test "whatever someone else has just done, a key matches only the name and student it was aimed at"
    with scenarios, test_tabs {
  set_time_limit(2m)
  play(() => {
    (desk, meddling) = (shared_desk(), each(Meddling.all))
    is_finding = each(true, false)
    if is_finding {
      desk.tab.press("f")
      desk.tab.type("Search the roster", "maya")
    }

    desk.meddle(meddling)
    desk.tab.press(if is_finding { "enter" } else { "n" })
    mimi = if is_finding and meddling != :matches_the_name { "Maya Chen" } else { "Mimi" }
    expect desk.tab.texts(css("tr[aria-current] .chip")) == [mimi, "Bo Li?"]
  })
}

test "whatever someone else has just done, Enter places a photo only where it was aimed"
    with scenarios, test_tabs {
  set_time_limit(2m)
  play(() => {
    (desk, meddling) = (shared_desk(), each(Meddling.all))
    desk.tab.press("p")
    desk.meddle(meddling)
    desk.tab.press("enter")
    chess = as_adviser().send(Server.photos.list()).filter(it => it.code == desk.chess)[0]
    expect (chess.spread?.title else "") == if meddling == :fills_a_spread { "" } else { "Clubs" }
  })
}

test "a slow answer doesn't move the cursor off the photo that it has gone on to"
    with scenarios, test_tabs {
  play(() => {
    tab = desk_with_four_offers()
    tab.press("p")
    tab.set_network(:late_request(2s))
    press_at_once(tab, "enter escape j a")
    expect chosen(tab) == "Relay"
    wait(10s)
    expect occasions_in(as_adviser(), :placed) == ["Chess"]
    expect chosen(tab) == "Relay" and tab.is_focused("Search the roster")
  })
}

test "a dialog that has been left open warns of just what a new one would"
    with scenarios, test_tabs {
  set_time_limit(2m)
  play(() => {
    (desk, key) = (shared_desk(), each("p", "d"))
    desk.tab.press(key)
    desk.meddle(each(Meddling.all))
    warnings = css("dialog .alert, dialog .harmless, dialog .losses")
    left_open = desk.tab.texts(warnings)
    press_at_once(desk.tab, "escape {key}")
    expect left_open == desk.tab.texts(warnings) and not left_open.is_empty()
  })
}

import calls { Seen }
import test_tabs { BrowserTab, css }
import server/scenarios { TestClient, becomes_true }
import ./account { as_adviser }
import ./example_books { roomy_book }
import ./families { offered }
import ./main { play }
import ./people { invited }
import ./placing
import ./roster { enrolled }
import ./spreads { added_spread }

// Confirms that the name at `position` is the student who has this first name.
pub fn confirm_as(staff: TestClient, code: Str, position: Int, first: Str) {
  staff.send(Server.matching.confirm(code, position, enrolled(staff, first).id))
}

pub fn counts(staff: TestClient) -> List<(Text, Int)> {
  staff.send(Server.roster.list()).map(it => (Text(it.entry.student.first), it.count))
}

test "a count includes only confirmed matches in placed photos, once per photo" with scenarios {
  play(() => {
    adviser = as_adviser()
    _ = adviser.send(Server.roster.add("Ada, Okafor, 7\nBo, Li, 6\nCy, Moss, 6"))
    spread = added_spread("Clubs", 2, slots: 3)
    (twice, waiting) = (offered("Chess", "Ada, Ada Okafor, Bo Li"), offered("Choir", "Cy, Ada"))
    for position in 0..2 { confirm_as(adviser, twice, position, "Ada") }
    confirm_as(adviser, waiting, 0, "Cy")
    expect counts(adviser) == [("Ada", 0), ("Bo", 0), ("Cy", 0)]

    _ = adviser.send(Server.placing.place(twice, none, spread))
    expect counts(adviser) == [("Ada", 1), ("Bo", 0), ("Cy", 0)]
    _ = adviser.send(Server.placing.place(waiting, none, spread))
    adviser.send(Server.matching.add_student(waiting, enrolled(adviser, "Bo").id))
    confirm_as(adviser, waiting, 1, "Ada")
    expect counts(adviser) == [("Ada", 2), ("Bo", 1), ("Cy", 1)]
  })
}

test "one editor's match isn't replaced by another's" with scenarios {
  play(() => {
    (adviser, (editor, _), code) = (as_adviser(), invited("ed"), offered("Chess", "Al"))
    _ = adviser.send(Server.roster.add("Alan, Ng, 7\nAlice, Li, 6"))
    confirm_as(adviser, code, 0, "Alan")
    confirm_as(editor, code, 0, "Alan")
    expect confirm_as(editor, code, 0, "Alice") fails e
      and e.message.contains("matched differently")
    expect editor.send(Server.matching.confirm(code, 0, none)) fails e and e.kind is :invalid
    expect editor.send(Server.matching.add_student(code, enrolled(editor, "Alan").id)) fails e
      and e.message == "Alan Ng is already in this photo."
  })
}

test "a match needs a name that was typed, and a student who is still on the roster"
    with scenarios {
  play(() => {
    (adviser, code) = (as_adviser(), offered("Chess", "Al"))
    _ = adviser.send(Server.roster.add("Alan, Ng, 7\nAlice, Li, 6"))
    for position in [-1, 1] {
      expect confirm_as(adviser, code, position, "Alan") fails e and e.kind is :not_found
    }

    confirm_as(adviser, code, 0, "Alan")
    alan = enrolled(adviser, "Alan")
    adviser.send(Server.roster.remove(Seen.of(alan)))
    expect adviser.send(Server.matching.confirm(code, 0, alan.id)) fails e
      and e.message == "That student is no longer on the roster."
    confirm_as(adviser, code, 0, "Alice")
  })
}

// ## Through the page

// Returns each row of the chosen photo's panel, as it's read out.
pub fn names_shown(tab: BrowserTab) -> List<Text> { tab.texts(css(".choices")) }

test "an editor confirms a guess, finds one student, and adds another" with scenarios, test_tabs {
  play(() => {
    _ = as_adviser().send(Server.roster.add("Elizabeth, Park, 7\nRobert, Li, 6\nCy, Moss, K"))
    _ = offered("Chess", "Liz Park, Bubba, Coach Park")
    tab = invited("ed").0.open_tab("/review")
    expect tab.texts(css("td .chip")) == ["Liz Park?", "Bubba?", "Coach Park?"]
    expect tab.texts(css(".gain b")) == ["+1"]

    tab.click("Liz Park is Elizabeth Park")
    tab.click("Coach Park is not a student")
    tab.click("Find Bubba")
    tab.type("Search the roster", "li rob")
    tab.press("enter")
    tab.click("Add someone")
    tab.type("Search the roster", "moss")
    tab.press("enter")
    expect tab.texts(css("td .chip")) == ["Elizabeth Park", "Robert Li", "Coach Park", "Cy Moss"]
    expect tab.texts(css(".gain b")) == ["+3"]
    expect names_shown(tab) == [
      "Elizabeth Park gr. 7 missing",
      "Robert Li gr. 6 missing",
      "Not a student",
      "Cy Moss gr. K missing",
    ]

    // The next family who says Bubba benefits.
    _ = offered("Choir", "bubba")
    expect becomes_true(5s, () => tab.texts(css(".gain b")) == ["+3", "+1"])
  })
}

test "a name among other words is suggested, and one key confirms it" with scenarios, test_tabs {
  play(() => {
    _ = as_adviser().send(Server.roster.add("Maya, Chen, 6\nMaya, Patel, 6"))
    _ = (offered("Picnic", "Grandma"), offered("Choir", "Back row: Maya Chen"))
    tab = as_adviser().open_tab("/review")
    expect tab.texts(css(".occasion")) == ["Choir", "Picnic"]
    expect names_shown(tab) == ["Maya Chen gr. 6 missing among other words Y"]
    tab.press("y")
    expect tab.texts(css("td .chip")) == ["Maya Chen", "Grandma?"]
  })
}

// A clear guess has Y, and any other has its number.
test "how a name is suggested depends on which mark was typed for its apostrophe"
    with scenarios, test_tabs {
  play(() => {
    (_, adviser) = (roomy_book(), as_adviser())
    _ = adviser.send(Server.roster.add("Kay,O'Neil,7"))
    cases: List<(Text, Text)> = [
      ("Kay O’Neil", "Y"),
      ("Kay ONeil", "Y"),
      ("Kay O`Neil", "spelling Y"),
      ("Back row: Kay O`Neil", "among other words Y"),
      ("Back row: Kay O’Neil‘s mom", "part of the name 1"),
      ("Kay’s friend", "part of the name 1"),
    ]

    code = offered("Choir", cases.map(it => it.0).join("\n"))
    expect names_shown(adviser.open_tab("/review?photo={code}"))
      == cases.map(it => "Kay O'Neil gr. 7 missing {it.1}")
  })
}

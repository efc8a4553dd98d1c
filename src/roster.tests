import test_tabs { BrowserTab, css }
import server/scenarios { TestClient, wait }
import ./account { as_adviser, sign_in_by_form }
import ./at_desk { press_at_once }
import ./example_books { roomy_book, small_book }
import ./main { play }
import ./families { offered }
import ./matching { counts }
import ./people { invited }
import ./removing { remove_as_warned }
import ./placing
import ./spreads { added_spread }

pub fn enrolled(staff: TestClient, first: Str) -> Enrolled {
  everyone = staff.send(Server.roster.list()).map(it => it.entry)
  everyone.first_where(it => it.student.first == first) else panic("not on the roster")
}

test "the adviser pastes a class list, corrects one student and removes another"
    with scenarios, test_tabs {
  play(() => {
    tab = as_adviser().open_tab("/roster")
    expect tab.is_visible("Nobody is on the roster yet.")
    tab.click("Add students")
    tab.type(css("textarea"), "Wei, Zhang, 8, Vivian\nAda, Okafor, 7\nBo, Li")
    tab.click("Add to the roster")
    expect tab.has_text(css("dialog"), "Line 3 should have")
    tab.type(css("textarea"), "Wei, Zhang, 8, Vivian\nAda, Okafor, 7\nBo, Li, 6")
    tab.click("Add to the roster")
    expect tab.is_visible("Added 3 students")
    expect tab.texts(css("td b")) == ["Bo Li", "Ada Okafor", "Wei Zhang"]

    tab.click("Edit Bo Li")
    tab.type("Last name", "Yi")
    tab.click("Save")
    tab.click("Edit Ada Okafor")
    tab.click("Left the school")
    tab.click("Take them off")
    expect tab.texts(css("td b")) == ["Bo Yi", "Wei Zhang"]
  })
}

test "an editor reads the roster, but can't change it" with scenarios, test_tabs {
  play(() => {
    _ = as_adviser().send(Server.roster.add("Ada, Okafor, 7"))
    (editor, _) = invited("ed")
    tab = editor.open_tab("/roster")
    expect tab.texts(css("td b")) == ["Ada Okafor"]
    expect not tab.is_visible("Add students") and not tab.is_visible("Edit Ada Okafor")

    ada = enrolled(editor, "Ada")
    change = Edit.of(ada.student, Details { ..ada.student, grade: 8 })
    expect editor.send(Server.roster.add("Bo, Li, 6")) fails e and e.kind is :forbidden
    expect editor.send(Server.roster.update(ada.id, change)) fails e and e.kind is :forbidden
    expect editor.send(Server.roster.remove(Seen.of(ada))) fails e and e.kind is :forbidden
  })
}

// Di, Eve and Fay are missing. One offer names Di, and another might be of her or of Eve.
fn book_with_offers() {
  _ = (small_book(), as_adviser().send(Server.roster.add("Eve, Moss, 6, Di\nFay, Zed, 8")))
  _ = (offered("Band", "Di Wu"), offered("Picnic", "Di, Ada"))
}

test "the roster shows each student's count, pages and offers" with scenarios, test_tabs {
  play(() => {
    book_with_offers()
    tab = as_adviser().open_tab("/roster")
    expect tab.is_visible("3 of 6 students missing")
    expect tab.texts(css(".wall header p"))
      == ["1 of 3 missing", "0 of 1 missing", "2 of 2 missing"]
    expect tab.texts(css(".tiles .missing")) == ["EM", "DW", "FZ"]
      and tab.texts(css(".tiles .once")) == ["BL"]
    expect tab.texts(css("tbody td:nth-child(3)"))
      == ["1", "2", "missing", "2", "missing", "missing"]
    expect tab.texts(css("tbody td:nth-child(4)")) == ["2–3", "2–3, 4–5", "", "2–3", "", ""]
    expect tab.texts(css("tbody td:nth-child(5)"))
      == ["", "", "1 offer", "", "2 offers", "none yet"]

    tab.type("Search", "moss")
    tab.click("Download")
    expect tab.downloads()[0].text().lines()[1..] == ["Moss,Cy,6,2,\"2–3, 4–5\"", "Moss,Eve,6,0,"]
  })
}

test "the desk's roster shows who is missing, and narrows the table to one of them"
    with scenarios, test_tabs {
  play(() => {
    book_with_offers()
    tab = as_adviser().open_tab("/review")
    expect tab.is_visible("3 of 6 still missing")
    expect tab.texts(css(".segmented button")) == ["Missing 3", "Just once 1", "All 6"]
    expect tab.texts(css(".student")) == ["Eve Moss 1 offer", "Di Wu 2 offers", "Fay Zed no offers"]
    expect tab.texts(css(".in-photo .name")) == ["Di Wu"]

    tab.click("Eve Moss 1 offer")
    expect tab.texts(css(".occasion")) == ["Picnic"] and tab.texts(css(".panel h2")) == ["Picnic"]
    tab.click("Show everyone's photos")
    expect tab.texts(css(".occasion")) == ["Band", "Picnic"]
    tab.click("Just once 1")
    expect tab.texts(css(".student")) == ["Bo Li in 1"]
  })
}

test "a missing student whose photo is placed but unconfirmed is pointed out"
    with scenarios, test_tabs {
  play(() => {
    (book, adviser) = (small_book(), as_adviser())
    _ = adviser.send(Server.placing.place(offered("Band", "Di Wu"), none, book.sports))
    tab = adviser.open_tab("/roster")
    tab.click("placed, to confirm")
    expect tab.texts(css(".student")) == ["Di Wu placed, to confirm"]
    tab.press("y")
    expect tab.is_visible("Nobody is missing. Every student is in the book.")
  })
}

test "a missing student's dropped photo can be found by choosing them" with scenarios, test_tabs {
  play(() => {
    (_, adviser) = (small_book(), as_adviser())
    remove_as_warned(adviser, :drop(offered("Band", "Di Wu")))
    tab = adviser.open_tab("/review?pile=dropped")
    tab.click("Di Wu no offers")
    expect tab.texts(css(".occasion")) == ["Band"]
  })
}

// ## Students who are alike

// Returns each student as a class list would have them, in the order that they were added.
fn roster_lines(staff: TestClient) -> List<Text> {
  students = staff.send(Server.roster.list()).map(it => it.entry.student)
  students.map(it => "{it.first},{it.last},{it.grade},{it.goes_by}")
}

test "a class list keeps both of two namesakes, and doesn't double a student who was edited"
    with scenarios {
  play(() => {
    adviser = as_adviser()
    _ = adviser.send(Server.roster.add("Jose,Garcia,7\nJose,Garcia,7\nElizabeth,Park,7"))
    expect counts(adviser) == [("Jose", 0), ("Jose", 0), ("Elizabeth", 0)]

    liz = enrolled(adviser, "Elizabeth")
    change = Edit.of(liz.student, Details { ..liz.student, goes_by: "Liz" })
    _ = adviser.send(Server.roster.update(liz.id, change))
    again = "JOSE,GARCIA,7\njose,garcia,7\nElizabeth,Park,7\nJosé,Garcia,7"
    skipped = adviser.send(Server.roster.add(again)).skipped
    expect skipped.map(it => "{it.first} {it.last}")
      == ["JOSE GARCIA", "jose garcia", "Elizabeth Park"]
    expect roster_lines(adviser)
      == ["Jose,Garcia,7,", "Jose,Garcia,7,", "Elizabeth,Park,7,Liz", "José,Garcia,7,"]
  })
}

fn paste(tab: BrowserTab, lines: Str) {
  wait(1s)
  tab.click("Add students")
  tab.type(css("textarea"), lines)
  tab.click("Add to the roster")
}

test "the adviser reads who was added and who was skipped, until she dismisses it"
    with scenarios, test_tabs {
  set_time_limit(2m)
  play(() => {
    _ = as_adviser().send(Server.roster.add("Jose,Garcia,7,Joe"))
    tab = as_adviser().open_tab("/roster")
    paste(tab, "Jose,Garcia,7,Pepe")
    expect tab.texts(css(".report h2")) == ["Added 0 students", "Skipped 1 already on the roster"]
    expect tab.texts(css(".skipped li")) == ["Jose Garcia “Pepe” Grade 7"]
    expect roster_lines(as_adviser()) == ["Jose,Garcia,7,Joe"]
    tab.click("Dismiss")

    paste(tab, "Jose,Garcia,7,Pepe\nJose,Garcia,7,Joe")
    paste(tab, "Bo,Li,K")
    wait(30s)
    tab.click("Review")
    tab.click("Roster")
    tab.reload()
    expect tab.texts(css(".added li")) == ["Bo Li Kindergarten", "Jose Garcia “Pepe” Grade 7"]
    expect tab.texts(css(".skipped li")) == ["Jose Garcia “Joe” Grade 7"]

    tab.click(css(".report:has(.skipped) button"))
    tab.reload()
    expect tab.texts(css(".report li")) == ["Bo Li Kindergarten"]
  })
}

test "a curled apostrophe makes another student, and signing out clears the reports"
    with scenarios, test_tabs {
  play(() => {
    (_, tab) = (roomy_book(), as_adviser().open_tab("/roster"))
    paste(tab, "First,Last,Grade,Homeroom\nKay,O'Neil,7,B12")
    expect tab.texts(css(".added li")) == ["Kay O'Neil “B12” Grade 7"]
    paste(tab, "Kay,O’Neil,7")
    expect tab.texts(css(".added li")) == ["Kay O’Neil Grade 7", "Kay O'Neil “B12” Grade 7"]

    tab.click("Account menu")
    tab.click("Sign out")
    tab.visit("/roster")
    sign_in_by_form(tab, "admin", "a-password")
    expect tab.count(css(".report")) == 0
    expect tab.is_visible("Edit Kay O'Neil") and tab.is_visible("Edit Kay O’Neil")
  })
}

type DrawnLine { spelling: u8, is_older: Bool, nickname: u8 }

// Spellings with the same number are one name. The last has its accent as a second character.
const spellings: List<(Text, Int)> = [
  ("Jose", 0),
  ("JOSE", 0),
  ("José", 1),
  ("JOSÉ", 1),
  ("jose\u{301}", 1),
]

fn DrawnLine.text(self) -> Text {
  goes_by = ["", "Joe", "JOE", "Pepe"][@nickname % 4]
  "{spellings[Int(@spelling) % spellings.size].0},Garcia,{7 + Int(@is_older)},{goes_by}"
}

fn DrawnLine.is_like(self, other: DrawnLine) -> Bool {
  names = [self, other].map(line => spellings[Int(line.spelling) % spellings.size].1)
  names[0] == names[1] and @is_older == other.is_older
}

// This is the rule for like lines in NOTES.md, with each student crossed off as they're paired.
fn lines_to_add(roster: [DrawnLine], pasted: [DrawnLine]) -> List<DrawnLine> {
  var students = roster.list(), lines = pasted.list()
  nicknames = [0, 1, 1, 2]
  for needs_nickname in [true, false] {
    var unpaired = List<DrawnLine>()
    for line in lines {
      at = students.find_where(it => {
        is_same = nicknames[it.nickname % 4] == nicknames[line.nickname % 4]
        it.is_like(line) and (is_same or not needs_nickname)
      })

      if at is some(found) { _ = students.remove(found) } else { unpaired.push(line) }
    }

    lines = unpaired
  }

  lines
}

test "each line ends up with a student of its own, and a second paste adds nobody" (
  lists: List<List<DrawnLine>>,
) with scenarios {
  set_time_limit(2m)
  play(() => {
    adviser = as_adviser()
    var roster = List<DrawnLine>()
    for pasted in lists.filter(lines => not lines.is_empty()) {
      roster += lines_to_add(roster, pasted)
      for _ in 0..2 {
        _ = adviser.send(Server.roster.add(pasted.map(line => line.text()).join("\n")))
        expect roster_lines(adviser) == roster.map(line => line.text())
      }

      for line in pasted {
        expect roster.count(it => it.is_like(line)) >= pasted.count(it => it.is_like(line))
      }
    }
  })
}

// Every place that names a student to be chosen or lost is in this scene.
test "namesakes are told apart wherever staff choose one or are warned about one"
    with scenarios, test_tabs {
  play(() => {
    (adviser, joe, pepe) = (as_adviser(), "Jose Garcia “Joe”", "Jose Garcia “Pepe”")
    _ = adviser.send(Server.roster.add("Jose,Garcia,7,Joe\nJose,Garcia,8,Chepe"))
    _ = adviser.send(Server.roster.add("Jose,Garcia,7,Pepe\nJose,Garcia,7,Joe"))
    (_, code) = (added_spread("Clubs", 2, slots: 1), offered("Chess", "Jose Garcia"))

    // The one in grade 8 has no namesake in his grade.
    everyone: List<Text> = [joe, "Jose Garcia", pepe]
    tab = adviser.open_tab("/review")
    expect tab.texts(css(".suggestion b")) == everyone
    expect tab.texts(css(".student .name")) == [joe, pepe, "Jose Garcia"]
    tab.press("?")
    expect tab.has_text(css("dialog"), "Confirm {pepe}")
    tab.press("escape")
    tab.press("f")
    expect tab.texts(css("[role=option] b")) == everyone.sorted()
    tab.press("escape")

    tab.click("Jose Garcia is {pepe}")
    tab.click("{pepe} 1 offer")
    expect tab.texts("Show everyone's photos") == ["With {pepe}"]
    tab.press("d")
    expect tab.is_visible("It's the only waiting photo that would bring in {pepe}.")
    press_at_once(tab, "escape x shift+d")
    expect tab.texts(css(".losses li")) == ["{pepe} Grade 7"]
    tab.press("escape")
    tab.press("p")
    wait(1s)
    tab.press("enter")

    tab.visit("/review?pile=placed")
    tab.press("d")
    expect tab.texts(css(".losses li")) == ["{pepe} Grade 7"]
    pepe_id = copy adviser.send(Server.roster.list())[2].entry.id
    expect adviser.send(Server.matching.add_student(code, pepe_id)) fails e
      and e.message == "{pepe} is already in this photo."

    tab.visit("/spreads")
    expect tab.texts(css(".sole")) == [pepe]
    tab.visit("/roster")
    tab.click("Edit {pepe}")
    tab.click("Left the school")
    expect tab.is_visible("Take {pepe} off the roster?")
  })
}

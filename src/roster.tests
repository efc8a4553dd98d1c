import test_tabs { css }
import server/scenarios { TestClient }
import ./account { as_adviser }
import ./main { play }
import ./people { invited }

pub fn enrolled(staff: TestClient, first: Str) -> Enrolled {
  everyone = staff.send(Server.roster.list()).map(it => it.entry)
  everyone.first_where(it => it.student.first == first) else panic("not on the roster")
}

test "the adviser pastes a class list, corrects one student and removes another"
    with scenarios, test_tabs {
  play(() => {
    tab = as_adviser().open_tab("/roster")
    expect tab.is_visible("Nobody is on the roster yet.")
    tab.click("Add students")
    tab.type(css("textarea"), "Wei, Zhang, 8, Vivian\nAda, Okafor, 7\nBo, Li")
    tab.click("Add to the roster")
    expect tab.has_text(css("dialog"), "Line 3 should have")
    tab.type(css("textarea"), "Wei, Zhang, 8, Vivian\nAda, Okafor, 7\nBo, Li, 6\nAda, Okafor, 7")
    tab.click("Add to the roster")
    expect tab.is_visible("Added 3 students. Skipped 1 already on the roster.")
    expect tab.texts(css("td b")) == ["Bo Li", "Ada Okafor", "Wei Zhang"]

    tab.click("Edit Bo Li")
    tab.type("Last name", "Yi")
    tab.click("Save")
    tab.click("Edit Ada Okafor")
    tab.click("Left the school")
    tab.click("Take them off")
    expect tab.texts(css("td b")) == ["Bo Yi", "Wei Zhang"]
  })
}

test "an editor reads the roster, but can't change it" with scenarios, test_tabs {
  play(() => {
    _ = as_adviser().send(Server.roster.add("Ada, Okafor, 7"))
    (editor, _) = invited("ed")
    tab = editor.open_tab("/roster")
    expect tab.texts(css("td b")) == ["Ada Okafor"]
    expect not tab.is_visible("Add students") and not tab.is_visible("Edit Ada Okafor")

    ada = enrolled(editor, "Ada")
    change = Edit.of(ada.student, Details { ..ada.student, grade: 8 })
    expect editor.send(Server.roster.add("Bo, Li, 6")) fails e and e.kind is :forbidden
    expect editor.send(Server.roster.update(ada.id, change)) fails e and e.kind is :forbidden
    expect editor.send(Server.roster.remove(Seen.of(ada))) fails e and e.kind is :forbidden
  })
}

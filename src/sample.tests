import calls { Edit, Seen }
import test_tabs { css, open_tab }
import server/scenarios { TestClient }
import ./account { as_adviser, sign_in_by_form }
import ./at_desk { chosen, press_each }
import ./families { Notice }
import ./main { play }
import ./photos { occasions_in }
import ./roster
import ./school

// Returns the adviser, who has loaded the sample.
pub fn with_sample() -> TestClient {
  adviser = as_adviser()
  adviser.send(Server.sample.load())
  adviser
}

test "the sample is loaded once, and leaves work to do" with scenarios {
  play(() => {
    adviser = with_sample()
    everyone = adviser.send(Server.roster.list())
    expect everyone.size == 60 and everyone.count(student => student.count == 0) == 30
    expect occasions_in(adviser, :placed).size == 14 and occasions_in(adviser, :queue).size == 24
    expect with_sample() fails e and e.kind is :invalid
  })
}

test "the example in README.md goes as it says" with scenarios, test_tabs {
  play(() => {
    tab = open_tab("/")
    tab.click("Yearbook staff")
    sign_in_by_form(tab, "admin", "a-password")
    tab.click("Load the sample school")
    expect tab.is_visible("30 of 60 still missing") and chosen(tab) == "Planting the garden beds"
    press_each(tab, "y y y")
    expect tab.texts(css(".confirmed b")) == ["Esperanza Molina", "Rosa Delgado", "Caitlin O'Neil"]
    press_each(tab, "p enter")
    expect tab.is_visible("“Planting the garden beds” is on First days.")
    expect tab.is_visible("27 of 60 still missing")
  })
}

test "the sample's public form goes with it, and never replaces the school's own" with scenarios {
  play(() => {
    adviser = with_sample()
    expect adviser.send(Server.families.notice()).name == "Alder Creek Middle School"
    adviser.send(Server.school.start_over(Seen.of(adviser.send(Server.school.contents()))))
    blank = adviser.send(Server.families.notice())
    expect blank.name == ""

    _ = adviser.send(Server.school.update(Edit.of(blank, Notice { ..blank, name: "Elm Street" })))
    expect with_sample().send(Server.families.notice()).name == "Elm Street"
  })
}

test "a visitor is sent no student's name, whatever they type or open" with scenarios, test_tabs {
  play(() => {
    adviser = as_adviser().open_tab("/review")
    adviser.click("Load the sample school")
    expect adviser.is_visible("30 of 60 still missing")

    visitor = open_tab("/", browser: "phone")
    visitor.type("Who is in it?", "Eliz")
    expect visitor.texts(css(".chip")) == ["Eliz"]
    for path in ["/review", "/spreads", "/roster", "/staff", "/settings"] {
      visitor.visit(path)
      expect visitor.is_visible("Sign in")
    }

    received = visitor.received_text()
    expect received.contains("Alder Creek")
    for student in class_list.read(sample_data.roster) {
      expect not received.contains(student.name())
    }
  })
}

test "starting over doesn't reopen a form that the adviser has closed" with scenarios {
  play(() => {
    adviser = with_sample()
    notice = adviser.send(Server.families.notice())
    _ = adviser.send(Server.school.update(Edit.of(notice, Notice { ..notice, is_open: false })))
    adviser.send(Server.school.start_over(Seen.of(adviser.send(Server.school.contents()))))
    expect not adviser.send(Server.families.notice()).is_open
  })
}

import server/scenarios
import ./account { as_adviser }
import ./families { offered }
import ./main { play }
import ./people { invited }
import ./placing

// Returns the new spread's id.
pub fn added_spread(title: Title, page: LeftPage, slots: Slots) -> Text {
  as_adviser().send(Server.spreads.add(Plan { title, page, slots }))
}

test "spreads are listed by page, and no two share one" with scenarios {
  play(() => {
    adviser = as_adviser()
    _ = (added_spread("Clubs", 10, slots: 3), added_spread("Field day", 4, slots: 2))
    expect adviser.send(Server.spreads.list()).map(it => it.plan.page) == [4, 10]
    expect added_spread("Band", 10, slots: 1) fails e
      and e.message == "“Clubs” is already on those pages."
  })
}

test "a spread can't shrink below the photos that are on it" with scenarios {
  play(() => {
    (adviser, id) = (as_adviser(), added_spread("Clubs", 2, slots: 3))
    for _ in 0..2 {
      adviser.send(Server.placing.place(offered("Chess", "Bo"), none, id))
    }

    plan = Plan { title: "Clubs", page: 2, slots: 3 }
    expect adviser.send(Server.spreads.update(id, Edit.of(plan, Plan { ..plan, slots: 1 }))) fails e
      and e.message == "It has 2 photos. Take some off it first."

    shrinking = Server.spreads.update(id, Edit.of(plan, Plan { ..plan, slots: 2 }))
    expect invited("ed").0.send(shrinking) fails e and e.kind is :forbidden
    expect adviser.send(shrinking).slots == 2
  })
}

import calls { Seen }
import server/scenarios { TestClient }
import ./account { as_adviser }
import ./families { offered }
import ./main { play }
import ./people { invited }
import ./placing
import ./roster { enrolled }
import ./spreads { added_spread }

// Confirms that the name at `position` is the student who has this first name.
pub fn confirm_as(staff: TestClient, code: Str, position: Int, first: Str) {
  staff.send(Server.matching.confirm(code, position, enrolled(staff, first).id))
}

pub fn counts(staff: TestClient) -> List<(Text, Int)> {
  staff.send(Server.roster.list()).map(it => (Text(it.entry.student.first), it.count))
}

test "a count includes only confirmed matches in placed photos, once per photo" with scenarios {
  play(() => {
    adviser = as_adviser()
    _ = adviser.send(Server.roster.add("Ada, Okafor, 7\nBo, Li, 6\nCy, Moss, 6"))
    spread = added_spread("Clubs", 2, slots: 3)
    (twice, waiting) = (offered("Chess", "Ada, Ada Okafor, Bo Li"), offered("Choir", "Cy, Ada"))
    for position in 0..2 { confirm_as(adviser, twice, position, "Ada") }
    confirm_as(adviser, waiting, 0, "Cy")
    expect counts(adviser) == [("Ada", 0), ("Bo", 0), ("Cy", 0)]

    adviser.send(Server.placing.place(twice, none, spread))
    expect counts(adviser) == [("Ada", 1), ("Bo", 0), ("Cy", 0)]
    adviser.send(Server.placing.place(waiting, none, spread))
    adviser.send(Server.matching.add_student(waiting, enrolled(adviser, "Bo").id))
    confirm_as(adviser, waiting, 1, "Ada")
    expect counts(adviser) == [("Ada", 2), ("Bo", 1), ("Cy", 1)]
  })
}

test "one editor's match isn't replaced by another's" with scenarios {
  play(() => {
    (adviser, (editor, _), code) = (as_adviser(), invited("ed"), offered("Chess", "Al"))
    _ = adviser.send(Server.roster.add("Alan, Ng, 7\nAlice, Li, 6"))
    confirm_as(adviser, code, 0, "Alan")
    confirm_as(editor, code, 0, "Alan")
    expect confirm_as(editor, code, 0, "Alice") fails e
      and e.message.contains("matched differently")
    expect editor.send(Server.matching.confirm(code, 0, none)) fails e and e.kind is :invalid
    expect editor.send(Server.matching.add_student(code, enrolled(editor, "Alan").id)) fails e
      and e.message == "Alan Ng is already in this photo."
  })
}

test "a match needs a name that was typed, and a student who is still on the roster"
    with scenarios {
  play(() => {
    (adviser, code) = (as_adviser(), offered("Chess", "Al"))
    _ = adviser.send(Server.roster.add("Alan, Ng, 7\nAlice, Li, 6"))
    for position in [-1, 1] {
      expect confirm_as(adviser, code, position, "Alan") fails e and e.kind is :not_found
    }

    confirm_as(adviser, code, 0, "Alan")
    alan = enrolled(adviser, "Alan")
    adviser.send(Server.roster.remove(Seen.of(alan)))
    expect adviser.send(Server.matching.confirm(code, 0, alan.id)) fails e
      and e.message == "That student is no longer on the roster."
    confirm_as(adviser, code, 0, "Alice")
  })
}

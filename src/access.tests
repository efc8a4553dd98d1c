import calls { Edit, Seen }
import server/access_test { Customer }
import server/scenarios { TestClient, anonymous }
import server/two_worlds
import ./account { as_adviser }
import ./families { new_offer, offered }
import ./main { play }
import ./matching { confirm_as }
import ./people { invited }
import ./placing
import ./removing
import ./reset
import ./roster { enrolled }
import ./spreads { added_spread }

// The staff all work on the same book, so this is about roles. It finds each export by itself, and
// the lists below say what a role may use, so a new export is expected to refuse them.
test "each route refuses those who may not use it" with scenarios {
  set_time_limit(5m)

  // The notice is the adviser's own words for the public. The tests below check that it has no
  // more.
  access_test.run(play, set_up_users, [:shared("/*"), :shared_reply("/_calls/families/notice")])
}

const closed_to_outsiders = """
  /_calls/* except /_calls/families/* /_calls/reset/* /_calls/account/sign_in /_calls/session
  /_calls/sign_out
  """

const closed_to_editors = """
  /_calls/* except /_calls/families/* /_calls/reset/* /_calls/account/* /_calls/session
  /_calls/sign_out /_calls/roster/list /_calls/spreads/list /_calls/placing/* /_calls/matching/*
  /_calls/photos/* /_calls/removing/*
  """

fn set_up_users(name: Str) -> Customer {
  adviser = as_adviser()
  ((editor, _), (leaver, leaver_id)) = (invited(name), invited("left-{name}"))
  adviser.send(Server.people.set_disabled(leaver_id, true))
  give_each_route_work(adviser, name)
  Customer {
    people: [adviser, copy editor],
    refused: [
      (anonymous(), closed_to_outsiders),
      (leaver, closed_to_outsiders),
      (editor, closed_to_editors),
    ],
  }
}

fn give_each_route_work(adviser: TestClient, name: Str) {
  _ = adviser.send(Server.roster.add("{name}, Okafor, 7"))
  page = if name == access_test.names[0] { 2 } else { 6 }
  (first, second) = (added_spread(name, page, slots: 3), added_spread(name, page + 2, slots: 3))
  code = offered("The fall play", "{name}, Coach")
  confirm_as(adviser, code, 0, name)
  adviser.send(Server.placing.place(code, none, first))
  adviser.send(Server.placing.place(code, first, second))
  unmatching: removing.Removal = :unmatch(code, 0, enrolled(adviser, name).id)
  for removal in [unmatching, :drop(code), :take_back(code), :cut(second)] {
    _ = adviser.send(Server.removing.warning(removal))
  }

  _ = offered("The bake sale", name)
}

// This plays a scene twice, changing only a secret, and fails if any route then sends an outsider
// something different.
test "only an adviser can tell what an editor's email address is" with scenarios {
  set_time_limit(5m)
  two_worlds.run(play, worlds => {
    (adviser, (bo, _)) = (as_adviser(), invited("bo"))
    _ = worlds.secretly_either(
      owner: adviser,
      outsiders: [bo, anonymous()],
      () => adviser.post_call(Server.people.invite("Ann", "ann@example.com", :editor)),
      () => adviser.post_call(Server.people.invite("Ann", "amy@example.com", :editor)),
    )

    for outsider in [bo, anonymous()] { try_the_other_forms(outsider) }
  })
}

test "a family can't tell whether a name is on the roster" with scenarios {
  set_time_limit(5m)
  two_worlds.run(play, worlds => {
    adviser = as_adviser()
    _ = worlds.secretly(
      owner: adviser,
      outsiders: [anonymous()],
      () => adviser.post_call(Server.roster.add("Elizabeth, Park, 7")),
    )

    _ = offered("Field day", "Elizabeth Park, Liz, Elizabeth Prak")
    try_the_other_forms(anonymous())
  })
}

test "a family can't tell that another has offered a photo" with scenarios {
  set_time_limit(5m)
  two_worlds.run(play, worlds => {
    _ = worlds.secretly(
      owner: as_adviser(),
      outsiders: [anonymous()],
      () => anonymous().post_call(Server.families.offer_photo(new_offer("Field day", "Liz"))),
    )

    // The scene's families share an address, and so they share its hourly limit on offers too.
    scenarios.wait(70m)
    _ = offered("Field day", "Liz")
    try_the_other_forms(anonymous())
  })
}

// two_worlds can't make up arguments for these by itself.
fn try_the_other_forms(outsider: TestClient) {
  student = roster.Details { first: "Elizabeth", last: "Park", grade: 7, goes_by: "" }
  plan = spreads.Plan { title: "Clubs", page: 2, slots: 3 }
  _ = outsider.post_call(Server.reset.set_password("a-code", "a-password"))
  nothing = Seen.of(removing.Warning { lost: [], unplaced: [] })
  _ = outsider.post_call(Server.removing.remove(:drop("XX-100"), nothing))
  _ = outsider.post_call(Server.roster.add("Elizabeth, Park, 7"))
  _ = outsider.post_call(Server.roster.update("1", Edit.of(student, student)))
  _ = outsider.post_call(Server.spreads.add(plan))
  _ = outsider.post_call(Server.spreads.update("1", Edit.of(plan, plan)))
}

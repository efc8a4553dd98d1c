import calls { Edit, Seen }
import server/access_test { Customer }
import server/request_search
import server/scenarios { TestClient, anonymous }
import server/two_worlds
import ./account { as_adviser }
import ./example_books { placed, small_book }
import ./families { new_offer, offered }
import ./main { play }
import ./matching { confirm_as, counts }
import ./people { invited }
import ./placing
import ./removing { remove_as_warned }
import ./reset
import ./roster { enrolled }
import ./spreads { added_spread }
import ./swapping

// The staff all work on the same book, so this is about roles. It finds each export by itself, and
// the lists below say what a role may use, so a new export is expected to refuse them.
test "each route refuses those who may not use it" with scenarios {
  set_time_limit(5m)

  // The notice is the adviser's own words for the public. The tests below check that it has no
  // more.
  access_test.run(play, set_up_users, [:shared("/*"), :shared_reply("/_calls/families/notice")])
}

const closed_to_outsiders = """
  /_calls/* except /_calls/families/notice /_calls/families/offer_photo /_calls/reset/send_link
  /_calls/reset/set_password /_calls/account/sign_in /_calls/session /_calls/sign_out
  """

const closed_to_editors = """
  /_calls/* except /_calls/families/notice /_calls/families/offer_photo /_calls/reset/send_link
  /_calls/reset/set_password /_calls/account/sign_in /_calls/session /_calls/sign_out
  /_calls/account/me /_calls/account/change_password /_calls/roster/list /_calls/spreads/list
  /_calls/photos/list /_calls/placing/place /_calls/placing/restore /_calls/placing/set_handed_in
  /_calls/matching/confirm /_calls/matching/add_student /_calls/removing/warning
  /_calls/removing/remove /_calls/placing/drop_waiting /_calls/placing/trade
  /_calls/swapping/choices /_calls/swapping/question
  """

fn set_up_users(name: Str) -> Customer {
  adviser = as_adviser()
  ((editor, _), (leaver, leaver_id)) = (invited(name), invited("left-{name}"))
  adviser.send(Server.people.set_disabled(leaver_id, true))
  give_each_route_work(adviser, name)
  Customer {
    people: [adviser, copy editor],
    refused: [
      (anonymous(), closed_to_outsiders),
      (leaver, closed_to_outsiders),
      (editor, closed_to_editors),
    ],
  }
}

fn give_each_route_work(adviser: TestClient, name: Str) {
  _ = adviser.send(Server.roster.add("{name}, Okafor, 7"))
  page = if name == access_test.names[0] { 2 } else { 6 }
  (first, second) = (added_spread(name, page, slots: 3), added_spread(name, page + 2, slots: 3))
  code = offered("The fall play", "{name}, Coach")
  confirm_as(adviser, code, 0, name)
  _ = adviser.send(Server.placing.place(code, none, first))
  _ = adviser.send(Server.placing.place(code, first, second))
  unmatching: removing.Removal = :unmatch(code, 0, enrolled(adviser, name).id)

  // Each removal is undone, so that the same request works when the test sends it again.
  remove_as_warned(adviser, unmatching)
  confirm_as(adviser, code, 0, name)
  remove_as_warned(adviser, :take_back(code))
  _ = adviser.send(Server.placing.place(code, none, second))
  remove_as_warned(adviser, :drop(code))
  _ = adviser.send(Server.placing.restore(code))
  _ = adviser.send(Server.placing.place(code, none, second))
  for removal in [unmatching, :drop(code), :take_back(code), :cut(second)] {
    _ = adviser.send(Server.removing.warning(removal))
  }

  waiting = offered("The bake sale", name)
  adviser.send(Server.placing.drop_waiting([waiting]))
  _ = adviser.send(Server.placing.restore(waiting))
  swap = removing.Swap { incoming: waiting, outgoing: code, spread_id: second }
  _ = adviser.send(Server.swapping.choices(waiting, none))
  _ = adviser.send(Server.swapping.choices(code, second))
  _ = adviser.send(Server.swapping.question(swap))
  remove_as_warned(adviser, :swap(swap))
  remove_as_warned(adviser, :swap(removing.Swap { ..swap, incoming: code, outgoing: waiting }))

  other = placed("The science fair", [name], first)
  for (one, two) in [(code, other), (other, code)] {
    adviser.send(
      Server.placing.trade(
        placing.Spot { code: one, spread_id: second },
        placing.Spot { code: two, spread_id: first },
      )
    )
  }
}

// The test above can't make every removal work, since each needs a warning of its own.
test "each removal refuses those who may not make it, though they have its warning" with scenarios {
  play(() => {
    (book, adviser) = (small_book(), as_adviser())
    ((editor, _), (leaver, leaver_id)) = (invited("ed"), invited("left"))
    adviser.send(Server.people.set_disabled(leaver_id, true))
    unmatching: removing.Removal = :unmatch(book.chess, 1, enrolled(adviser, "Bo").id)
    swap = removing.Swap {
      incoming: offered("Band", "Di"),
      outgoing: book.chess,
      spread_id: book.clubs,
    }

    remove_as_warned(adviser, :take_back(book.chess))
    move = adviser.send(Server.placing.place(book.chess, none, book.clubs)) else never
    removal = each(
      unmatching,
      :drop(book.chess),
      :take_back(book.chess),
      :cut(book.clubs),
      :swap(swap),
      :undo(move),
    )
    warning = Server.removing.warning(removal)
    remove = Server.removing.remove(removal, Seen.of(adviser.send(warning)))
    for reply in [anonymous(), leaver].flat_map(it => [
      it.post_call(warning),
      it.post_call(remove),
    ]) {
      expect reply.status() == 401 and not reply.contains("Bo Li")
    }

    if removal is :cut(_) {
      expect editor.post_call(warning).status() == 403 and editor.post_call(remove).status() == 403
    }

    expect counts(adviser) == [("Ada", 2), ("Bo", 1), ("Cy", 2), ("Di", 0)]
    _ = if removal is :cut(_) { adviser.send(remove) } else { editor.send(remove) }
    expect counts(adviser).has(("Bo", 0))
  })
}

test "no request breaks a rule or gets a 500" (seed: request_search.Seed) with scenarios {
  set_time_limit(5m)
  request_search.run(play, seed, set_up_users)
}

// This plays a scene twice, changing only a secret, and fails if any route then sends an outsider
// something different.
test "only an adviser can tell what an editor's email address is" with scenarios {
  set_time_limit(5m)
  two_worlds.run(play, worlds => {
    (adviser, (bo, _)) = (as_adviser(), invited("bo"))
    _ = worlds.secretly_either(
      owner: adviser,
      outsiders: [bo, anonymous()],
      () => adviser.post_call(Server.people.invite("Ann", "ann@example.com", :editor)),
      () => adviser.post_call(Server.people.invite("Ann", "amy@example.com", :editor)),
    )

    for outsider in [bo, anonymous()] { try_the_other_forms(outsider) }
  })
}

test "a family can't tell whether a name is on the roster" with scenarios {
  set_time_limit(5m)
  two_worlds.run(play, worlds => {
    adviser = as_adviser()
    _ = worlds.secretly(
      owner: adviser,
      outsiders: [anonymous()],
      () => adviser.post_call(Server.roster.add("Elizabeth, Park, 7")),
    )

    _ = offered("Field day", "Elizabeth Park, Liz, Elizabeth Prak")
    try_as_a_visitor()
  })
}

test "a family can't tell that another has offered a photo" with scenarios {
  set_time_limit(5m)
  two_worlds.run(play, worlds => {
    _ = worlds.secretly(
      owner: as_adviser(),
      outsiders: [anonymous()],
      () => anonymous().post_call(Server.families.offer_photo(new_offer("Field day", "Liz"))),
    )

    // The scene's families share an address, and so they share its hourly limit on offers too.
    scenarios.wait(70m)
    _ = offered("Field day", "Liz")
    try_as_a_visitor()
  })
}

type Decision = confirmed | added | placed | dropped

test "a family can't tell what the staff have done with their photo" with scenarios {
  set_time_limit(5m)
  decision = each(Decision.all)
  two_worlds.run(play, worlds => {
    (adviser, spread) = (as_adviser(), added_spread("Field day", 2, slots: 1))
    _ = adviser.send(Server.roster.add("Elizabeth, Park, 7\nBo, Li, 6\nCy, Moss, 6"))
    (liz, cy) = (enrolled(adviser, "Elizabeth").id, enrolled(adviser, "Cy").id)
    code = offered("Field day", "Liz, Bo Li")
    confirm_as(adviser, code, 1, "Bo")
    seen = Seen.of(adviser.send(Server.removing.warning(:drop(code))))
    _ = worlds.secretly(owner: adviser, outsiders: [anonymous()], () => match decision {
      :confirmed => adviser.post_call(Server.matching.confirm(code, 0, liz))
      :added => adviser.post_call(Server.matching.add_student(code, cy))
      :placed => adviser.post_call(Server.placing.place(code, none, spread))
      :dropped => adviser.post_call(Server.removing.remove(:drop(code), seen))
    })

    _ = anonymous().post_call(
      Server.families.offer_photo(new_offer("Field day", "Liz, Elizabeth Park, Bo Li, Cy Moss"))
    )

    unmatching: removing.Removal = :unmatch(code, 0, liz)
    swap = removing.Swap { incoming: code, outgoing: code, spread_id: spread }
    for removal in [unmatching, :drop(code), :take_back(code), :cut(spread), :swap(swap)] {
      _ = anonymous().post_call(Server.removing.warning(removal))
    }

    try_as_a_visitor()
  })
}

fn try_as_a_visitor() {
  _ = invited("ed")  // A visitor then sets a password by a link that works.
  try_the_other_forms(anonymous())
}

// two_worlds can't make up arguments for these by itself.
fn try_the_other_forms(outsider: TestClient) {
  student = roster.Details { first: "Elizabeth", last: "Park", grade: 7, goes_by: "" }
  plan = spreads.Plan { title: "Clubs", page: 2, slots: 3 }
  _ = outsider.post_call(Server.reset.set_password("a-code", "a-password"))
  nothing = Seen.of(removing.Warning { lost: [], unplaced: [] })
  _ = outsider.post_call(Server.removing.remove(:drop("XX-100"), nothing))
  _ = outsider.post_call(Server.placing.drop_waiting([]))
  spot = placing.Spot { code: "XX-100", spread_id: "1" }
  _ = outsider.post_call(Server.placing.trade(spot, spot))
  _ = outsider.post_call(Server.swapping.question(removing.Swap {
    incoming: "XX-100",
    outgoing: "XX-101",
    spread_id: "1",
  }))

  _ = outsider.post_call(Server.roster.add("Elizabeth, Park, 7"))
  _ = outsider.post_call(Server.roster.update("1", Edit.of(student, student)))
  _ = outsider.post_call(Server.spreads.add(plan))
  _ = outsider.post_call(Server.spreads.update("1", Edit.of(plan, plan)))
}

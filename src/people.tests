import tasks
import test_tabs { css }
import server/scenarios { TestClient, anonymous, checkpoint, kill, start }
import ./account { as_adviser, mailed_code, signed_in }
import ./main { play }
import ./people
import ./reset
import ./roles { Role }

// Returns someone whom the adviser has invited, and their account's id.
pub fn invited(name: Str, role: Role = :editor) -> (TestClient, Text) {
  adviser = as_adviser()
  expect link_works(link_from(adviser, name, role))
  (signed_in(name), id_of(adviser, name))
}

// Invites someone, and returns the code that they're mailed.
fn link_from(adviser: TestClient, name: Str, role: Role = :editor) -> Text {
  since = checkpoint()
  adviser.send(Server.people.invite(name, "{name}@example.com", role))
  mailed_code(name, since)
}

fn link_works(code: Str) -> Bool {
  anonymous().send(Server.reset.set_password(code, "a-password")) catch refusal {
    expect refusal.code == "bad-link"
    return false
  }

  true
}

fn staff_names(adviser: TestClient) -> List<Text> {
  adviser.send(Server.people.list()).map(person => person.name)
}

fn id_of(staff: TestClient, name: Str) -> Text {
  everyone = staff.send(Server.people.list())
  copy (everyone.first_where(it => it.email == "{name}@example.com") else panic("not listed")).id
}

test "an adviser invites another, demotes them, and disables them" with scenarios, test_tabs {
  play(() => {
    (office, since) = (as_adviser().open_tab("/account"), checkpoint())
    office.click("Staff")
    office.type("Their name", "ann")
    office.type("Their email", "ann@example.com")
    office.type("Their role", "adviser")
    office.click("Invite")
    anonymous().send(Server.reset.set_password(mailed_code("ann", since), "a-password"))

    ann = signed_in("ann")
    expect ann.send(Server.people.list()).size == 2
    office.click("Make ann@example.com editor")
    expect ann.send(Server.people.list()) fails e and e.kind is :forbidden
    office.click("Disable ann@example.com")
    expect ann.send(Server.people.list()) fails e and e.kind is :signed_out
  })
}

test "an editor can't invite anyone, or change any account" with scenarios {
  play(() => {
    ((ann, _), _) = (invited("ann"), invited("bo"))
    inviting = Server.people.invite("cy", "cy@example.com", :editor)
    expect ann.send(inviting) fails e and e.kind is :forbidden
    for person in as_adviser().send(Server.people.list()) {
      expect ann.send(Server.people.set_disabled(person.id, true)) fails e and e.kind is :forbidden
    }
  })
}

test "an adviser can disable another, even the first, but not themselves" with scenarios {
  play(() => {
    ((ann, ann_id), first) = (invited("ann", :adviser), as_adviser())
    ann.send(Server.people.set_disabled(id_of(ann, "admin"), true))
    expect first.send(Server.people.list()) fails e and e.kind is :signed_out
    expect ann.send(Server.people.set_disabled(ann_id, true)) fails e and e.kind is :forbidden
  })
}

test "an editor isn't offered the adviser's screens, and is told why at their addresses"
    with scenarios, test_tabs {
  play(() => {
    tab = invited("ed").0.open_tab("/review")
    expect tab.texts(css("nav a")) == ["Review", "Spreads", "Roster"]
    expect not tab.is_visible("Load the sample school")
    for path in ["/staff", "/settings"] {
      tab.visit(path)
      expect tab.is_visible("Only the adviser can do that.")
    }
  })
}

// ## Invitations from an adviser who has gone

type Ousting = disable | demote

// Takes away an adviser's powers, and then gives them back.
fn oust_for_a_moment(adviser: TestClient, id: Str, ousting: Ousting) {
  for is_out in [true, false] {
    match ousting {
      :disable => adviser.send(Server.people.set_disabled(id, is_out))
      :demote => adviser.send(Server.people.set_role(id, if is_out { :editor } else { :adviser }))
    }
  }
}

test "a removed adviser's unaccepted invitations end for good" with scenarios {
  play(() => {
    (ann, (bo, bo_id)) = (as_adviser(), invited("bo", :adviser))
    (cy, di, ed) = (link_from(bo, "cy", :adviser), link_from(bo, "di"), link_from(ann, "ed"))
    expect link_works(di)
    if each(false, true) {
      kill()
      start([])
    }

    oust_for_a_moment(ann, bo_id, each(Ousting.all))
    expect not link_works(cy)
    expect staff_names(ann) == ["Adviser", "bo", "di", "ed"]
    expect signed_in("di").send(Server.account.me()).name == "di" and link_works(ed)

    afresh = link_from(ann, "cy")
    expect not link_works(cy) and link_works(afresh)
  })
}

test "an invitation belongs to whoever sent it last" with scenarios {
  play(() => {
    (ann, (bo, bo_id), role) = (as_adviser(), invited("bo", :adviser), each(Role.all))
    (first, second) = (link_from(bo, "cy", role), link_from(ann, "cy", role))
    ann.send(Server.people.set_disabled(bo_id, true))
    expect not link_works(first) and link_works(second)
  })
}

test "an invitation whose sender is unknown ends when any adviser is removed, and not before"
    with scenarios {
  play(() => {
    (ann, (_, bo_id), (_, cy_id)) = (as_adviser(), invited("bo", :adviser), invited("cy"))
    (di, ed, _) = (link_from(ann, "di"), link_from(ann, "ed"), link_from(ann, "flo", :adviser))
    _ = link_from(ann, "gus")
    kill()
    start(["FORGET_SENDERS=1"])

    // None of these removes an adviser who could have sent one.
    oust_for_a_moment(ann, cy_id, :disable)
    oust_for_a_moment(ann, cy_id, :demote)
    ann.send(Server.people.set_role(bo_id, :adviser))
    ann.send(Server.people.set_disabled(bo_id, false))
    ann.send(Server.people.set_disabled(id_of(ann, "flo"), true))
    expect ann.send(Server.people.set_disabled(id_of(ann, "admin"), true)) fails _
    expect link_works(di)

    sent_again = link_from(ann, "gus")
    oust_for_a_moment(ann, bo_id, each(Ousting.all))
    expect staff_names(ann) == ["Adviser", "bo", "cy", "di", "gus"]
    expect not link_works(ed) and link_works(sent_again)
  })
}

type Sender = admin | bo | cy
type Guest = di | ed

type StaffStep =
  | invite(Sender, Guest, Role)
  | accept(Guest)
  | set_role(Sender, Role)
  | set_disabled(Sender, Bool)

type Invitee = waiting(Sender) | ended | joined

test "a link works just while its last sender has stayed an adviser" (steps: List<StaffStep>)
    with scenarios {
  set_time_limit(5m)
  play(() => {
    admin = as_adviser()
    ids = [id_of(admin, "admin"), invited("bo", :adviser).1, invited("cy", :adviser).1]
    var demoted = Set<Sender>(), disabled = Set<Sender>()
    var guests = Map<Guest, Invitee>(), links = Map<Guest, Text>()
    opening: List<StaffStep> = [:invite(:bo, :di, :adviser), :invite(:cy, :ed, :editor)]
    closing: List<StaffStep> = [:accept(:di), :accept(:ed)]
    for step in opening + steps + closing {
      match step {
        :invite(sender, guest, role) => {
          if demoted.has(sender) or disabled.has(sender) { continue }
          if guests.get(guest) is some(:joined) { continue }
          links[guest] = link_from(signed_in(sender.name), guest.name, role)
          guests[guest] = :waiting(sender)
        }
        :accept(guest) => {
          expect link_works(links[guest]) == (guests[guest] is :waiting(_))
          if guests[guest] is :waiting(_) { guests[guest] = :joined }
        }
        :set_role(:admin, _) | :set_disabled(:admin, _) => {}
        :set_role(sender, role) => {
          admin.send(Server.people.set_role(ids[Int(sender)], role))
          _ = if role is :editor { demoted.add(sender) } else { demoted.swap_remove(sender) }
        }
        :set_disabled(sender, is_out) => {
          admin.send(Server.people.set_disabled(ids[Int(sender)], is_out))
          _ = if is_out { disabled.add(sender) } else { disabled.swap_remove(sender) }
        }
      }

      for guest in guests.keys() {
        :waiting(sender) = guests[guest] else continue
        if demoted.has(sender) or disabled.has(sender) { guests[guest] = :ended }
      }

      listed = guests.keys().filter(guest => guests[guest] is not :ended).map(it => Text(it.name))
      expect staff_names(admin)[3..].sorted() == listed
    }
  })
}

test "an invitation that's sent as its sender is removed doesn't outlast them" with scenarios {
  play(() => {
    (ann, (bo, bo_id), ousting) = (as_adviser(), invited("bo", :adviser), each(Ousting.all))
    replies = simulate(only: [], () => tasks.map_index(2, i => match (i, ousting) {
      (0, _) => bo.post_call(Server.people.invite("cy", "cy@example.com", :adviser))
      (_, :disable) => ann.post_call(Server.people.set_disabled(bo_id, true))
      (_, :demote) => ann.post_call(Server.people.set_role(bo_id, :editor))
    }))

    expect replies[1].status() == 200 and staff_names(ann) == ["Adviser", "bo"]
  })
}

// The book's spreads, which the adviser plans.
import calls { Edit }
import server/backend { Staff, Tx }
import ./access
import ./rows { LeftPage, Slots, Spread, Title }
import ./state { State }

pub data Plan { title: Title, page: LeftPage, slots: Slots }
pub data Planned { key id: Text, plan: Plan, filled: Int }

fn Plan.new(spread: Spread) -> Plan {
  Plan { title: spread.title, page: spread.page, slots: spread.slots }
}

// Returns the spreads in the book's order.
export query list(_staff: Staff, db: State) -> List<Planned> {
  planned = db.spreads.all()
    .map(row => Planned { id: row.key(), plan: Plan(row.value()), filled: db.photos_on(row.key()) })

  planned.sorted_by(spread => spread.plan.page)
}

export mutation add(staff: Staff, edit db: State, edit tx: Tx, plan: Plan) -> Text {
  access.check_adviser(staff)
  id = tx.new_id()
  save(edit db, id, plan)
  id
}

export mutation update(staff: Staff, edit db: State, id: Text, change: Edit<Plan>) -> Plan {
  access.check_adviser(staff)
  plan = change.over(Plan(access.spread(db, staff, id)))
  save(edit db, id, plan)
  plan
}

fn save(edit db: State, id: Str, plan: Plan) {
  Plan { title, page, slots } = plan
  if db.spreads.find(it => it.page, page) is some((other_id, other)) and other_id != id {
    fail calls.invalid("“{other.title}” is already on those pages.", field: "page")
  }

  filled = db.photos_on(id)
  if slots < filled {
    fail calls.invalid("It has {filled} photos. Take some off it first.", field: "slots")
  }

  db.spreads.put(id, Spread { title, page, slots })
}

// What the server saves, and the rules that every change has to follow.
import server/members
import server/private_rows { Private }
import server/saved_state
import server/store
import ./roles { Role }
import ./rows { Offer, PersonName, Student }

// The owner of every private row.
pub const yearbook_staff = "staff"

pub type State {
  pub names: store.Table<Text, PersonName> = store.Table(),           // The staff's, by account id.
  pub offers: store.Table<Text, Private<Offer>> = store.Table(),      // By the photo's code.
  pub students: store.Table<Text, Private<Student>> = store.Table(),  // By id.
}

pub State is store.Tables

pub const database = saved_state.Database<State>.new()

// Users sign in with an email address that they've shown is theirs. Their session is in a cookie.
pub const store_options: saved_state.Options = saved_state.Options {
  members: members.Options {
    token_transport: :cookie,
    names: :confirmed_emails,
    top_role: Role.adviser.rank(),  // This lets one adviser remove another who has left.
  },
}

pub State is saved_state.Stored {
  keeps_members = true
  keeps_jobs = true
  staff_role = Role.editor.rank()

  // This runs after every change. If a rule is broken, nothing is saved.
  fn rules(before: State, after: State, edit tx: saved_state.Tx) {
    State { names, offers, students } = after
    is_adviser = tx.role >= Role.adviser.rank()

    only_own_name = names.all_changes(before.names, (member_id, _, _) => member_id == tx.user_id)
    tx.guard_rule("only an adviser can set someone else's name", only_own_name or is_adviser)

    offers_stand = offers.all_old_rows(before.offers, _ => false)
    kept_offers = tx.keeps_rule("nobody rewrites what a family typed", offers_stand)
    proved require kept_offers

    same_roster = students.all_changes(before.students, (_, _, _) => false)
    kept_roster = tx.keeps_rule("only an adviser changes the roster", is_adviser or same_roster)
    proved require kept_roster
  }
}

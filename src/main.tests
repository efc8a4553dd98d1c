// Scenes run the real main on a simulated network, disk and clock.
import server/rules
import server/scenarios
import ./account { as_adviser }  // so that stet eval has it

// Starts the server and runs a scene. Put any settings that the server needs here, as in "LIMIT=5".
pub fn play(scene: fn()) {
  settings: [Str] = [
    "ADMIN_EMAIL=admin@example.com",
    "ADMIN_PASSWORD=a-password",
    "SMTP={scenarios.mail_relay_address("smtp")}",
    "MAIL_FROM=app@example.com",
    "SITE_URL=https://app.example",
  ]

  scenarios.run(start_server, settings: settings, scene)
}

// With FORGET_SENDERS, the invitations are left as a release that recorded no senders saved them.
fn start_server() -> u8 {
  if Env.get("FORGET_SENDERS") is not none {
    forget_senders() catch e { panic("the senders couldn't be forgotten: {e}") }
  }

  main()
}

fn forget_senders() {
  with saved_state.Store = database.open(state.store_options) {
    database.change(rules.no_caller(), (db, _) => {
      for id in db.invited_by.all().keys() { db.invited_by.remove(id) }
    })

    database.close()
  }
}

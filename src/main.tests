// Scenes run the real main on a simulated network, disk and clock.
import server/rules
import server/scenarios
import ./sample { busy_week }  // so that stet eval has it

// Starts the server and runs a scene.
pub fn play(scene: fn()) {
  settings: [Str] = [
    "ADMIN_EMAIL=admin@example.com",
    "ADMIN_PASSWORD=a-password",
    "SMTP={scenarios.mail_relay_address("smtp")}",
    "MAIL_FROM=app@example.com",
    "SITE_URL=https://app.example",
  ]

  scenarios.run(main, settings: settings, other_programs: name => run_other(name), scene)
}

fn run_other(name: Str) -> u8 {
  if name != "forget_inviters" { return scenarios.no_other_programs(name) }
  forget_inviters() catch _ { return 1 }
  0
}

// Leaves the saved book as a release that didn't record who sent an invitation would have.
fn forget_inviters() {
  with saved_state.Store = database.open(state.store_options) {
    database.change(rules.no_caller(), (db, _) => {
      for id in db.inviters.all().keys() { db.inviters.remove(id) }
    })
  }
}

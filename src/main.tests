// Scenes run the real main on a simulated network, disk and clock.
import server/rules
import server/scenarios { kill, start }
import ./helpers { joined }  // so that stet eval has it

// Starts the server, with nothing in it but the first custodian, and runs a scene.
pub fn play(scene: fn()) {
  settings: [Str] = [
    "ADMIN_EMAIL=admin@example.com",
    "ADMIN_PASSWORD=a-password",
    "SMTP={scenarios.mail_relay_address("smtp")}",
    "MAIL_FROM=app@example.com",
    "SITE_URL=https://app.example",
  ]

  scenarios.run(prepare_and_serve, settings: settings, scene)
}

// Restarts the server on data such as a release left before senders were saved.
pub fn forget_senders() {
  kill()
  start(["FORGET_SENDERS=1"])
}

fn prepare_and_serve() -> u8 {
  if settings.has("FORGET_SENDERS") {
    remove_saved_senders() catch e { panic("{e}") }
  }

  main()
}

fn remove_saved_senders() {
  with saved_state.Store = database.open(state.store_options) {
    database.change(rules.no_caller(), (db, _) => state.remove_senders(edit db))
  }
}

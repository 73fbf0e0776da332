// Scenes run the real main on a simulated network, disk and clock.
import server/scenarios
import ./account_steps { joined }               // so that stet eval has it
import ./plan_steps { publishing_call, write }  // so that stet eval has them
import ./sample { sample_town }                 // so that stet eval has it
import ./towns { earlier_plans }                // so that stet eval has it

// Starts the server with a first lead and a mail relay, and runs a scene.
pub fn play(scene: fn()) {
  settings: [Str] = [
    "ADMIN_EMAIL=admin@example.com",
    "ADMIN_PASSWORD=a-password",
    "SMTP={scenarios.mail_relay_address("smtp")}",
    "MAIL_FROM=app@example.com",
    "SITE_URL=https://app.example",
  ]

  scenarios.run(main, settings: settings, scene)
}

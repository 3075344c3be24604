// The tests in scenes/ run the real main on a simulated machine. Only this file can name it.
import server/scenarios { mail_relay_address }

pub fn with_tool(scene: fn()) {
  scenarios.run(main, autostart: false, settings: ["SMTP={mail_relay_address("smtp")}"], scene)
}

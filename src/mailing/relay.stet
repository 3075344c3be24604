// The SMTP relay that the environment names.
pub module

import error
import settings
import server/mail

// SMTP names a relay that has to use TLS, and SMTP_PLAIN one on this machine that needn't.
pub fn from_environment() -> mail.Relay fails settings.Invalid | error.Error {
  // Reading them as peers rules out the library's setting `log`, which reports mail as accepted
  // without sending it.
  match (settings.peer("SMTP"), settings.peer("SMTP_PLAIN")) {
    (some(_), none) => {
      relay = mail.relay("SMTP")
      if settings.has("SMTP_LOGIN") { relay.with_login_from_env("SMTP_LOGIN") } else { relay }
    }
    (none, some(_)) => mail.relay_plain("SMTP_PLAIN")
    else => fail settings.invalid("SMTP", "or else SMTP_PLAIN has to be the relay's HOST:PORT")
  }
}

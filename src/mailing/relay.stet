// The SMTP relay that the environment names.
pub module

import error
import net
import settings
import server/mail

// SMTP names a relay that has to use TLS, and SMTP_PLAIN one on this machine that needn't.
pub fn from_environment() -> mail.Relay fails settings.Invalid | error.Error {
  // Reading them as peers rules out the library's setting `log`, which reports mail as accepted
  // without sending it.
  match (settings.peer("SMTP"), settings.peer("SMTP_PLAIN")) {
    (some(_), none) => {
      relay = mail.relay("SMTP")
      if settings.has("SMTP_LOGIN") { relay.with_login_from_env("SMTP_LOGIN") } else { relay }
    }
    (none, some(peer)) if not net.is_loopback(peer.host) => {
      fail settings.invalid("SMTP_PLAIN", "has to be on this machine, so use SMTP for this relay")
    }
    (none, some(_)) => mail.relay_plain("SMTP_PLAIN")
    (some(_), some(_)) => fail settings.invalid("SMTP", "can't be set together with SMTP_PLAIN")
    (none, none) => fail settings.invalid("SMTP", "set it, or SMTP_PLAIN, to the relay's HOST:PORT")
  }
}

// Mails the latest root to each witness who isn't known to have it.
pub module

import io
import smtp
import server/mail
import storage/folder { Damaged, Turn }
import storage/store { Store }
import verifier/messages { Rejection }
import ./config { Address, Config }
import ./ledger { Ledger }
import ./letter { shows_extension }

// A witness who is still due the root.
pub data Missed { witness: Text, reason: Text }

// Each witness gets a mail of their own, so one who fails doesn't hold up the others. The store has
// to have been opened during this turn.
pub fn mail_root(turn: Turn, log: Store, setup: Config, relay: mail.Relay) -> List<Missed>
    fails io.Error | Damaged | Rejection {
  // Whatever is sent passes the verifier, with a proof from the last root that was mailed, and no
  // root that was mailed before is for more entries.
  claim before mail.Session.send(_, message) {
    last Ledger.load returned earlier
      and shows_extension(message.text, earlier.last_mailed(), log.root)
      and earlier.is_within(log.root.count)
  }

  earlier = Ledger.load(turn)
  due = Set.of(setup.witnesses).keys().filter(witness => earlier.is_due(witness, log.root))
  if due.is_empty() { return [] }

  // Every letter is verified before any is recorded or sent.
  var messages = List<smtp.Mail>()
  for witness in due {
    invariant every message in messages {
      shows_extension(message.text, earlier.last_mailed(), log.root)
        and earlier.is_within(log.root.count)
    }

    messages.push(smtp.Mail {
      sender: mailbox(setup.sender),
      to: [mailbox(witness)],
      subject: "{setup.name}: root for {log.root.count.with_noun("entry", "entries")}",
      text: letter.write(log, earlier, witness),
    })
  }

  // If this run dies, the next one has to know that any of these may have been sent.
  var attempted = copy earlier
  for witness in due { attempted.record_attempt(witness, log.root) }
  attempted.save(turn)

  var settled = copy earlier
  var missed = List<Missed>()
  var session = mail.new_session(relay, mail.Options {})
  var relay_fault: Text? = none
  for at, witness in due {
    if relay_fault is some(reason) {
      missed.push(Missed { witness, reason })
      continue
    }

    match session.send(messages[at]) {
      :accepted(_) => settled.record_accepted(witness, log.root)
      :outcome_unknown(_) | :partly_accepted(_) => {
        settled.record_attempt(witness, log.root)
        missed.push(Missed { witness, reason: "the relay didn't say whether it took the mail" })
      }
      :rejected(receipt) | :retry(receipt) => {
        missed.push(Missed { witness, reason: describe(receipt) })
        if receipt.is_server_fault { relay_fault = describe(receipt) }
      }
    }
  }

  session.close()
  settled.save(turn)
  missed
}

fn mailbox(address: Address) -> smtp.Mailbox {
  smtp.Mailbox {
    name: "",
    address: smtp.Address.parse(address) else panic("an Address has been checked"),
  }
}

fn describe(receipt: mail.Receipt) -> Text {
  if receipt.connect_error is some(reason) { return "can't reach the relay: {reason}" }
  if receipt.code != 0 { return "the relay answered {receipt.code} {receipt.message}" }
  "sending failed at the step {receipt.stage.name}"
}

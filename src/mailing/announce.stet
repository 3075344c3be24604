// Mails the latest root to each witness who isn't known to have it.
pub module

import io
import smtp
import range/peaks { Root }
import server/mail
import storage/folder { Damaged }
import storage/store { HeldStore }
import verifier/messages { Rejection }
import ./config { Address, Config }
import ./ledger { Ledger }
import ./letter { shows_extension }

// A witness who is still due the root.
pub data Missed { witness: Text, reason: Text }

type Outgoing { witness: Text, message: smtp.Mail }

// Each witness gets a mail of their own, so one who fails doesn't hold up the others.
pub fn mail_root(log: HeldStore, setup: Config, relay: mail.Relay) -> List<Missed>
    fails io.Error | Damaged | Rejection {
  // Whatever is sent passes the verifier, with a proof from the last root that was mailed, and no
  // root that was mailed before is for more entries.
  claim before mail.Session.send(_, message) {
    last Ledger.load returned earlier
      and shows_extension(message.text, earlier.last_mailed(), log.store.root)
      and earlier.is_within(log.store.root.count)
  }

  claim before mail.Session.send(_, _) { Ledger.save returned _ }
  claim never uses network except [mail.Session.send, mail.Session.close]

  earlier = Ledger.load(log.turn)
  due = Set.of(setup.witnesses).keys().filter(witness => earlier.is_due(witness, log.store.root))
  if due.is_empty() { return [] }

  // Every letter is verified before any is recorded or sent.
  subject = "{setup.name}: root for {log.store.root.count.with_noun("entry", "entries")}"
  var outbox = List<Outgoing>()
  for witness in due {
    invariant every outgoing in outbox {
      shows_extension(outgoing.message.text, earlier.last_mailed(), log.store.root)
        and earlier.is_within(log.store.root.count)
    }

    text = letter.write(log.store, earlier, witness)
    message = smtp.Mail { sender: mailbox(setup.sender), to: [mailbox(witness)], subject, text }
    outbox.push(Outgoing { witness, message })
  }

  // If this run dies, the next one has to know that any of these may have been sent.
  var attempted = copy earlier
  for witness in due { attempted.record_attempt(witness, log.store.root) }
  attempted.save(log.turn)

  var settled = copy earlier
  missed = send_all(outbox, log.store.root, relay, edit settled)
  settled.save(log.turn)
  missed
}

// Sends the mails of this root, and records in `mailed` each that was or may have been sent.
fn send_all(
  outbox: [Outgoing],
  root: Root,
  relay: mail.Relay,
  edit mailed: Ledger,
) -> List<Missed> {
  var session = mail.new_session(relay, mail.Options {}), missed = List<Missed>()
  for at, outgoing in outbox {
    witness = outgoing.witness
    match session.send(outgoing.message) {
      :accepted(_) => mailed.record_accepted(witness, root)
      :outcome_unknown(_) | :partly_accepted(_) => {
        mailed.record_attempt(witness, root)
        missed.push(Missed { witness, reason: "the relay didn't say whether it took the mail" })
      }
      :rejected(receipt) | :retry(receipt) => {
        reason = describe(receipt)
        missed.push(Missed { witness, reason })

        // The rest would only wait for the same failure, or repeat a wrong password.
        if receipt.is_server_fault {
          for untried in outbox[at + 1..] {
            missed.push(Missed { witness: untried.witness, reason })
          }

          break
        }
      }
    }
  }

  session.close()
  missed
}

fn mailbox(address: Address) -> smtp.Mailbox {
  smtp.Mailbox {
    name: "",
    address: smtp.Address.parse(address) else panic("an Address has been checked"),
  }
}

fn describe(receipt: mail.Receipt) -> Text {
  if receipt.connect_error is some(reason) { return "can't reach the relay: {reason}" }
  if receipt.code != 0 { return "the relay answered {receipt.code} {receipt.message}" }
  "sending failed at the step {receipt.stage.name}"
}

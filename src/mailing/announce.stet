// Mails the latest root to each witness who isn't known to have it.
pub module

import io
import smtp
import range/peaks { Root }
import server/mail
import storage/folder { Damaged }
import storage/prover
import storage/store { HeldStore, Store }
import verifier/messages { Rejection }
import ./config { Address, Config }
import ./ledger { Ledger }
import ./letter { shows_extension }

// A witness who is still due the root. If the range is damaged, trying again won't help.
pub data Missed { witness: Text, reason: Text, is_damage: Bool = false }

type Outgoing { witness: Text, message: smtp.Mail }
  claim has_one_recipient(@message) and recipient(@message) == @witness

spec fn has_one_recipient(message: smtp.Mail) -> Bool {
  message.to.size == 1 and message.cc.is_empty() and message.bcc.is_empty()
}

spec fn recipient(message: smtp.Mail) -> Str {
  if message.to.first() is some(first) { first.address.as_str() } else { "" }
}

// Whether the mail passes the verifier, with a proof from the last root that was mailed to anyone
// and from each that its recipient may hold, and no root that was mailed is for more entries.
spec fn follows_ledger(message: smtp.Mail, ledger: Ledger, root: Root) -> Bool {
  shows_extension(message.text, ledger.last_mailed(), root)
    and ledger.is_within(root.count)
    and every held in ledger.may_hold(recipient(message)) {
      shows_extension(message.text, held, root)
    }
}

// Whether the relay has taken a mail for this witness.
spec fn was_accepted(witness: Str) -> Bool {
  any mail.Session.send(_, message) returned :accepted(_) { recipient(message) == witness }
}

// Whether the relay has been offered a mail for this witness, whatever it answered.
spec fn was_offered(witness: Str) -> Bool {
  any mail.Session.send(_, message) returned _ { recipient(message) == witness }
}

// Whether the relay's last answer was to fail before it knew who a mail was for. Unless it was just
// being connected to, one such failure after a mail that it took isn't enough.
spec fn is_relay_unusable() -> Bool {
  last mail.Session.send returned outcome
    and outcome is :rejected(receipt) | :retry(receipt)
    and receipt.is_server_fault
    and (receipt.stage is :connect | :greeting | :hello | :tls | :sign_in
      or (receipt.stage is :reset | :sender and has_tried_since_last_mail(2)))
}

// Whether this many mails have been offered since the relay last took one, if it has.
spec fn has_tried_since_last_mail(count: Int) -> Bool {
  after mail.Session.send returned :accepted(_) { mail.Session.send.calls.size >= count }
}

// Whether the proofs for this witness couldn't be read out of the range.
spec fn has_no_letter(witness: Str) -> Bool {
  any letter.write(_, _, addressee) failed _ { addressee == witness }
}

// Whether `now` is still a true ledger after the mails of `root` so far, if `earlier` was before
// them.
spec fn is_up_to_date(now: Ledger, earlier: Ledger, root: Root) -> Bool {
  // Only a mail that the relay is known not to have taken is left out.
  has_each_mail = every mail.Session.send(_, message) returned outcome {
    outcome is :rejected(_) | :retry(_) or now.may_hold(recipient(message)).has(root)
  }

  // A witness's roots are only forgotten once the relay has taken this one for them.
  forgets_nothing = every witness: Text {
    was_accepted(witness)
      or every held in earlier.may_hold(witness) { now.may_hold(witness).has(held) }
  }

  adds_no_other = every witness: Text {
    every held in now.may_hold(witness) { held == root or earlier.may_hold(witness).has(held) }
  }

  has_each_mail
    and forgets_nothing
    and adds_no_other
    and now.at_last_erasure == earlier.at_last_erasure
}

spec fn is_listed(witness: Str, missed: [Missed]) -> Bool {
  any one in missed { one.witness == witness }
}

proof fn both_are_listed(first: [Missed], second: [Missed]) {
  claim every witness: Text {
    if is_listed(witness, first) or is_listed(witness, second) {
      is_listed(witness, first + second)
    }
  }
}

spec fn has_mail(witness: Str, outbox: [Outgoing]) -> Bool {
  any outgoing in outbox { outgoing.witness == witness }
}

// Each witness gets a mail of their own, so one who fails doesn't hold up the others.
pub fn mail_root(log: HeldStore, config: Config, relay: mail.Relay) -> List<Missed>
    fails io.Error | Damaged | Rejection {
  spec root = log.store.root

  // Whatever is sent is for just one of the witnesses, who can follow it.
  claim before mail.Session.send(_, message) {
    has_one_recipient(message) and any witness in config.witnesses { witness == recipient(message) }
  }

  claim before mail.Session.send(_, message) {
    last Ledger.load returned earlier and follows_ledger(message, earlier, root)
  }

  // If this run dies, the next one has to know that this witness may hold this root.
  claim before mail.Session.send(_, message) {
    last Ledger.save(saved, _) returned _ and saved.may_hold(recipient(message)).has(root)
  }

  // No save of the ledger leaves out a root that a witness may hold, or makes one up.
  claim before Ledger.save(saved, _) {
    last Ledger.load returned earlier and is_up_to_date(saved, earlier, root)
  }

  // Each witness already had the root, or has now been mailed it, or is reported as missed.
  claim if succeeds {
    last Ledger.load returned earlier and every witness in config.witnesses {
      not earlier.is_due(witness, root) or was_accepted(witness) or is_listed(witness, result)
    }
  }

  // Nobody goes without because of what happened to another witness's mail.
  claim if succeeds {
    last Ledger.load returned earlier and every witness in config.witnesses {
      not earlier.is_due(witness, root)
        or was_offered(witness)
        or has_no_letter(witness)
        or is_relay_unusable()
    }
  }

  claim never uses network except [mail.Session.send, mail.Session.close]

  earlier = Ledger.load(log.turn)
  due = config.distinct_witnesses().filter(witness => earlier.is_due(witness, log.store.root))

  // Without this step, the claim about each witness takes a long search.
  prove every witness in config.witnesses { not earlier.is_due(witness, root) or due.has(witness) }
  if due.is_empty() { return [] }

  // Every letter needs this proof. Without it the range may have been rolled back or replaced.
  _ = prover.prove_consistency(log.store, earlier.last_mailed())

  // Every letter is verified before any is recorded or sent.
  (outbox, unwritten) = write_all(log.store, earlier, config, due)

  var attempted = copy earlier
  for at, outgoing in outbox {
    invariant every done in 0..at { attempted.may_hold(outbox[done].witness).has(root) }
    invariant is_up_to_date(attempted, earlier, root)

    attempted.record_attempt(outgoing.witness, log.store.root)
  }

  attempted.save(log.turn)

  var settled = copy earlier
  unsent = send_all(outbox, log.store.root, relay, edit settled)
  settled.save(log.turn)
  proof both_are_listed(unwritten, unsent)
  missed = unwritten + unsent
  prove every witness in due { was_accepted(witness) or is_listed(witness, missed) }
  prove every witness in due {
    was_offered(witness) or has_no_letter(witness) or is_relay_unusable()
  }

  missed
}

// The mail for each witness whose proofs can be read, and the witnesses who are left.
fn write_all(
  log: Store,
  ledger: Ledger,
  config: Config,
  witnesses: [Address],
) -> (List<Outgoing>, List<Missed>) fails Rejection {
  claim if succeeds {
    every outgoing in result.0 {
      follows_ledger(outgoing.message, ledger, log.root)
        and any witness in witnesses { witness == outgoing.witness }
    }
  }

  claim if succeeds {
    every witness in witnesses {
      has_mail(witness, result.0) or (has_no_letter(witness) and is_listed(witness, result.1))
    }
  }

  subject = "{config.name}: root for {log.root.count.with_noun("entry", "entries")}"
  var outbox = List<Outgoing>(), missed = List<Missed>()
  for witness in witnesses {
    text = letter.write(log, ledger, witness) catch failure {
      missed.push(match failure {
        Damaged(e) => Missed { witness, reason: "{e}", is_damage: true }
        io.Error(e) => Missed { witness, reason: "{e}" }
        Rejection(reason) => fail reason
      })

      continue
    }

    message = smtp.Mail { sender: mailbox(config.sender), to: [mailbox(witness)], subject, text }
    outbox.push(Outgoing { witness, message })
  }

  (outbox, missed)
}

// Sends the mails of this root, and records in `ledger` each that was or may have been sent.
fn send_all(
  outbox: [Outgoing],
  root: Root,
  relay: mail.Relay,
  edit ledger: Ledger,
) -> List<Missed> {
  claim before mail.Session.send(_, message) {
    any outgoing in outbox { identical(outgoing.message, message) }
  }

  claim is_up_to_date(ledger, old ledger, root)
  claim every outgoing in outbox {
    was_accepted(outgoing.witness) or is_listed(outgoing.witness, result)
  }

  claim is_relay_unusable() or every outgoing in outbox { was_offered(outgoing.witness) }

  var session = mail.new_session(relay, mail.Options {}), missed = List<Missed>(), done: Size = 0
  while done < outbox.size {
    invariant done <= outbox.size and is_up_to_date(ledger, old ledger, root)
    invariant every at in 0..done {
      was_accepted(outbox[at].witness) or is_listed(outbox[at].witness, missed)
    }

    invariant every at in 0..done { was_offered(outbox[at].witness) }
    invariant has_tried_since_last_mail(1)

    (taken, stop) = send_while_taken(edit session, outbox[done..], root, edit ledger)
    done += taken
    outcome = stop else break
    if taken > 0 { session.close() }  // It may be at its limit, so the next mail gets a new one.

    witness = outbox[done].witness
    if outcome is :rejected(receipt) | :retry(receipt) {
      reason = describe(receipt)
      match after_refusal(receipt.stage, taken, receipt.is_server_fault) {
        :send_again => continue
        :skip_witness => missed.push(Missed { witness, reason })
        :give_up => {
          // Without this step, the claim that nobody is passed over takes a long search.
          prove taken > 0 or has_tried_since_last_mail(2)
          prove is_relay_unusable()
          unsent = outbox[done..].map(outgoing => Missed { witness: outgoing.witness, reason })
          prove every at in done..outbox.size { unsent[at - done].witness == outbox[at].witness }
          proof both_are_listed(missed, unsent)
          missed += unsent
          break
        }
      }
    } else {
      ledger.record_attempt(witness, root)
      missed.push(Missed { witness, reason: "the relay didn't say whether it took the mail" })
    }

    done += 1
  }

  session.close()
  missed
}

// Sends these mails until the relay doesn't take one. Returns how many it took, and what came of
// the next, if there is one.
fn send_while_taken(
  edit session: mail.Session,
  outbox: [Outgoing],
  root: Root,
  edit ledger: Ledger,
) -> (Size, mail.SendResult?) {
  for at, outgoing in outbox {
    invariant every done in 0..at { was_accepted(outbox[done].witness) }
    invariant mail.Session.send.calls.size == at
    invariant is_up_to_date(ledger, old ledger, root)
    invariant every witness: Text {
      if (old ledger).may_hold(witness).has(root) { ledger.may_hold(witness).has(root) }
    }

    outcome = session.send(outgoing.message)
    if outcome is not :accepted(_) { return (at, outcome) }
    ledger.record_accepted(outgoing.witness, root)
  }

  (outbox.size, none)
}

type NextStep = send_again | skip_witness | give_up

// What to do about a mail that's refused after the relay has taken `taken` on that connection. The
// first row that matches wins.
table after_refusal(stage: mail.Stage, taken: Size, is_server_fault: Bool) -> NextStep {
  // A relay that takes only so many mails on a connection may refuse the next with any code, at any
  // of these steps. A failure at an earlier one was on a new connection already.
  :reset or :sender or :recipients or :data or :body or :end_of_data | 1.. | _ => :send_again

  // The relay hasn't been told who the mail is for, so the rest would only wait for the same
  // failure, or repeat a wrong password. At a later step, it may only be refusing one address.
  :connect or :greeting or :hello or :tls or :sign_in or :reset or :sender | _ | true => :give_up

  _ | _ | _ => :skip_witness
}

fn mailbox(address: Address) -> smtp.Mailbox {
  smtp.Mailbox {
    name: "",
    address: smtp.Address.parse(address) else panic("an Address has been checked"),
  }
}

fn describe(receipt: mail.Receipt) -> Text {
  if receipt.connect_error is some(reason) { return "can't reach the relay: {reason}" }
  if receipt.code != 0 { return "the relay answered {receipt.code} {receipt.message}" }
  "sending failed at the step {receipt.stage.name}"
}

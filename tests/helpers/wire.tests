// Carries messages between a check and the package's server. Every one goes through its bytes.
import bytes { Anywhere, Bytes }
import sumcheck { Check, Outcome, Prover }

// Returns a message as the other side reads it from its bytes.
pub fn sent<T: Bytes<Anywhere> + Owned>(message: T) -> T {
  bytes.try_decode<T>(bytes.encode(message)) else panic("a message reads back")
}

// Runs a check to its verdict, with a server that has these entries.
pub fn verdict_on(take check: Check, entries: [Int]) -> Outcome {
  var prover = Prover.new(entries, sent(check.query))
  finish(edit check, edit prover)
}

// Delivers the remaining messages once each, and in order.
pub fn finish(edit check: Check, edit prover: Prover) -> Outcome {
  loop {
    outcome = check.receive(sent(prover.reply))
    :challenge(challenge) = outcome else return outcome
    prover.halve(sent(challenge))
  }
}

// A server that may send anything needs luck to get a false total accepted, and has few tries.
import ../sumcheck { Check, Client, Element, Kind, Reply }
import ./totals { is_exact }

// Whatever a server replies, a total that's accepted is the exact one, unless a reply was lucky: it
// wasn't the honest one, and yet agreed with it at a coordinate that hadn't been revealed.
pub fn false_total_needs_luck(
  edit client: Client,
  entries: [Int],
  kind: Kind,
  start: Int,
  end: Int,
  replies: [Reply],
) -> ProofOnly<Bool> {
  proved require client.has_seen(entries)
  claim if succeeds { result }

  var check = client.ask(kind, start, end)
  spec range = entries[start..end]
  spec var was_lucky = false
  for reply in replies {
    invariant was_lucky or every total: i128 {
      if check.may_give(total) and check.is_true(entries, total) { is_exact(total, kind, range) }
    }

    spec was_lucky = was_lucky or check.is_lucky(entries, reply)
    match check.receive(reply) {
      :challenge(_) | :out_of_turn => {}
      :accepted(total) => return proof_only(was_lucky or is_exact(total, kind, range))
      :rejected(_) => break
    }
  }

  proof_only(true)
}

// The replies that a check judged, and the coordinates that it revealed, in order.
pub data Transcript { judged: List<Reply> = [], revealed: List<Element> = [] }

// Whatever a server sends before the verdict, just one reply is judged for each round, in order.
// A coordinate isn't revealed until its round's reply has been judged.
pub fn each_round_gets_one_try(edit check: Check, replies: [Reply]) -> Transcript {
  proved require check.is_new()
  claim result.revealed.size <= result.judged.size <= check.point().size
  claim check.point().starts_with(result.revealed)
  claim every i in 0..result.judged.size {
    result.judged[i].check_number == check.query.check_number and result.judged[i].round == i + 1
  }

  var transcript = Transcript {}
  for reply in replies {
    invariant check.is_open() and transcript.revealed == check.challenges()
    invariant transcript.judged.size == check.round - 1

    outcome = check.receive(reply)
    if outcome is :out_of_turn { continue }
    transcript.judged.push(reply)
    :challenge(challenge) = outcome else break
    transcript.revealed.push(challenge.coordinate)
  }

  transcript
}

// Passes one review to the reader whom the staff chose. Nothing else may change hands, so a move
// that would break a rule is refused, and never repaired.
import ./deal { Deal }
import ./refusal { Refusal }
import ./round { Round }

// The names are as the lists spell them.
pub data Move { application: Text, from: Text, to: Text }

pub fn next_deal(round: Round, was: Deal, move: Move) -> Deal {
  check_giver(round, was, move)
  check_taker(round, was, move)

  var now = was
  edit panel = now.panels[move.application]
  panel.retain((reader, _) => reader != move.from)
  panel[move.to] = :unfinished
  now
}

fn check_giver(round: Round, deal: Deal, move: Move) {
  Move { application, from, .. } = move
  if not deal.holds(from, application) { fail Refusal("{application} isn't in {from}'s packet") }
  if deal.review_stands(round, from, application) {
    fail Refusal("{from} has finished {application}. To move it anyway, `reopen` it first")
  }
}

fn check_taker(round: Round, deal: Deal, move: Move) {
  Move { application, to, .. } = move
  if deal.holds(to, application) { fail Refusal("{application} is already in {to}'s packet") }
  if not round.allows(to, application) { fail Refusal("{to} has a conflict with {application}") }
  if deal.withdrawn.has(to) {
    fail Refusal("{to} withdrew, and would have to `rejoin` first")
  }

  if not round.has_room(deal.load(round, to), to, application) {
    fail Refusal("{to} has no room for {application} within their limit")
  }
}

// Passes one review to the reader whom the staff chose. Nothing else may change hands, so a move
// that would break a rule is refused, and never repaired.
import ./deal { Deal, has_enough_readers, keeps_limits, keeps_the_rules }
import ./refusal { Refusal }
import ./round { Round }

// The names are as the lists spell them.
pub data Move { application: Text, from: Text, to: Text }

// That review has gone from the one reader to the other, and every other is where it was.
pub spec fn moves_just(was: Deal, move: Move, now: Deal) -> Bool {
  was.holds(move.from, move.application)
    and not was.holds(move.to, move.application)
    and every reader: Text {
      every application: Text {
        if application == move.application and (reader == move.from or reader == move.to) {
          now.holds(reader, application) == (reader == move.to)
            and not now.has_finished(reader, application)
        } else {
          now.holds(reader, application) == was.holds(reader, application)
            and now.has_finished(reader, application) == was.has_finished(reader, application)
        }
      }
    }
}

pub fn next_deal(round: Round, was: Deal, move: Move) -> Deal {
  claim if succeeds {
    result.required == was.required and result.withdrawn == was.withdrawn
  }

  claim if succeeds { moves_just(was, move, result) }
  claim if succeeds { keeps_the_rules(round, was, result) }

  // It's only refused if there's no such move, or if making it would break a rule.
  claim if fails
      and was.holds(move.from, move.application)
      and not was.holds(move.to, move.application) {
    if moved(was, move) returns unchecked { not keeps_the_rules(round, was, unchecked) }
  }

  // In the users' terms: nobody is handed more pages than they said they'd take.
  claim if succeeds and round.readers.get(move.to) is some(person) {
    person.is_within_limit(result.pages_held(round, move.to))
  }

  check_giver(round, was, move)
  check_taker(round, was, move)

  now = moved(was, move)
  check_reviews_may_stay(round, now)
  check_limits(round, now)
  check_seats(round, was, now)
  now
}

fn moved(was: Deal, move: Move) -> Deal {
  require was.holds(move.from, move.application), not was.holds(move.to, move.application)
  claim result.required == was.required and result.withdrawn == was.withdrawn
  claim moves_just(was, move, result)

  var now = was
  edit panel = now.panels[move.application]
  panel.retain((reader, _) => reader != move.from)
  panel[move.to] = :unfinished
  now
}

fn check_giver(round: Round, deal: Deal, move: Move) {
  Move { application, from, to } = move
  if not deal.holds(from, application) {
    // A move is saved before it's filed, so running it again can't finish it.
    hint = if deal.holds(to, application) {
      ". {to} has it. If a move was interrupted, `deal --apply` finishes it"
    } else {
      ""
    }

    fail Refusal("{application} isn't in {from}'s packet{hint}")
  }

  if deal.review_stands(round, from, application) {
    fail Refusal("{from} has finished {application}. To move it anyway, `reopen` it first")
  }
}

fn check_taker(round: Round, deal: Deal, move: Move) {
  Move { application, to, .. } = move
  if deal.holds(to, application) { fail Refusal("{application} is already in {to}'s packet") }
  if not round.allows(to, application) { fail Refusal("{to} has a conflict with {application}") }
  if deal.withdrawn.has(to) {
    fail Refusal("{to} withdrew, and would have to `rejoin` first")
  }

  if not round.has_room(deal.load(round, to), to, application) {
    fail Refusal("{to} has no room for {application} within their limit")
  }
}

// The lists may have changed since the last plan, in ways that only `deal` can put right.
fn needs_deal(problem: Str) -> Refusal { Refusal("{problem}. Run `deal --apply` first") }

fn check_reviews_may_stay(round: Round, deal: Deal) {
  claim succeeds == every application, panel in deal.panels {
    every reader, _ in panel {
      deal.may_ask(round, reader, application) or deal.review_stands(round, reader, application)
    }
  }

  for application, panel in deal.panels {
    for reader, _ in panel {
      if not (deal.may_ask(round, reader, application)
          or deal.review_stands(round, reader, application)) {
        fail needs_deal("{reader} may no longer review {application}")
      }
    }
  }
}

fn check_limits(round: Round, deal: Deal) {
  claim succeeds == keeps_limits(round, deal)

  for reader, _ in round.readers {
    if deal.overloads(round, reader) { fail needs_deal("{reader} would still be over their limit") }
  }
}

fn check_seats(round: Round, was: Deal, now: Deal) {
  claim succeeds == has_enough_readers(round, now)

  loads = now.loads(round)
  for application, _ in round.applications {
    count = now.reader_count(application)
    if count > now.required { fail needs_deal("{application} has too many readers") }
    if count == now.required { continue }

    spare = now.candidates(round, loads, application, has_room: true)
    reader = spare.first() else continue
    prove not has_enough_readers(round, now)
    spare_before = was.candidates(round, was.loads(round), application, has_room: true)
    if spare_before.any(name => spare.has(name)) {
      fail needs_deal("{application} is short of readers, and someone has room for it")
    }

    fail Refusal(
      "that would leave {application} short of readers while {reader} has room for it. "
        + "If {reader} shouldn't take it, lower their limit first"
    )
  }
}

// The commands that change who reads what, and the deal that each leads to.
import ./balance { Slack }
import ./deal {
  Deal, Required, Review, has_surplus, keeps_noted, keeps_the_rules, takes_only_surplus,
}
import ./dealing
import ./moves { Move, moves_just }
import ./names { find_application, find_reader, is_listed, is_typed_as, loose_key, names_reader }
import ./round { Round }

pub type Request =
  | deal(required: Required?, slack: Slack)
  | withdraw(readers: List<Text>, slack: Slack)
  | rebalance
  | move(application: Text, from: Text, to: Text)

// Those who had withdrawn still have, and they're joined by just the readers who were named.
spec fn adds_just(round: Round, was: [Text], named: [Text], now: [Text]) -> Bool {
  (every reader in was { now.has(reader) })
    and (every typed in named {
      any reader in now { names_reader(round, typed, reader) }
    })
    and every reader in now {
      was.has(reader) or any typed in named { names_reader(round, typed, reader) }
    }
}

fn add_withdrawals(round: Round, was: [Text], named: [Text]) -> List<Text> {
  claim if succeeds { adds_just(round, was, named, result) }
  claim if fails {
    any typed in named { not is_listed(round, typed) }
  }

  var withdrawn = copy was
  for typed in named { withdrawn.push_unique(find_reader(round, typed)) }

  withdrawn
}

// The rules judge a deal by its own required number and withdrawals, so a plan could dodge them by
// changing either. This ties both to what was asked for, and a move to the review that it names.
pub spec fn follows_request(round: Round, was: Deal, request: Request, now: Deal) -> Bool {
  opaque

  match request {
    :deal(required, _) =>
      now.required == (required else was.required) and now.withdrawn == was.withdrawn
    :withdraw(named, _) =>
      now.required == was.required and adds_just(round, was.withdrawn, named, now.withdrawn)
    :rebalance => now.required == was.required and now.withdrawn == was.withdrawn
    :move(application, from, to) => now.required == was.required
      and now.withdrawn == was.withdrawn
      and any move: Move {
        is_typed_as(move.application, application)
          and names_reader(round, from, move.from)
          and names_reader(round, to, move.to)
          and moves_just(was, move, now)
      }
  }
}

pub fn plan_request(round: Round, was: Deal, noted: Set<Review>, request: Request) -> Deal {
  claim if succeeds { keeps_the_rules(round, was, result) }
  claim if succeeds { follows_request(round, was, request, result) }
  claim if succeeds and request is not :move(_, _, _) { keeps_noted(round, was, noted, result) }
  claim if succeeds and request is :deal(_, _) | :withdraw(_, _) {
    takes_only_surplus(round, was, result)
  }

  // Only a move is refused for more than a name that isn't listed, or readers who have to be
  // dropped.
  claim if fails {
    match request {
      :deal(required, _) => has_surplus(round, was, required else was.required)
      :withdraw(named, _) => has_surplus(round, was, was.required)
        or any typed in named { not is_listed(round, typed) }
      :rebalance => has_surplus(round, was, was.required)
      :move(_, _, _) => true
    }
  }

  match request {
    :deal(some(required), _) if required != was.required =>
      dealing.next_deal(round, Deal { ..was, required }, noted, :resize)
    :deal(_, slack) => dealing.next_deal(round, was, noted, :repair(slack))
    :withdraw(readers, slack) => {
      withdrawn = add_withdrawals(round, was.withdrawn, readers)
      dealing.next_deal(round, Deal { ..was, withdrawn }, noted, :repair(slack))
    }
    :rebalance => dealing.next_deal(round, was, noted, :rebalance)
    :move(application, from, to) => moves.next_deal(round, was, Move {
      application: find_application(round, application),
      from: find_reader(round, from),
      to: find_reader(round, to),
    })
  }
}

// The deal only has two spellings of a name if it had both before.
pub spec fn adds_no_spelling(was: Deal, now: Deal) -> Bool {
  every one: Text {
    every other: Text {
      if now.includes(one)
          and now.includes(other)
          and one != other
          and loose_key(one) == loose_key(other) {
        was.includes(one) and was.includes(other)
      }
    }
  }
}

pub proof fn only_the_listed_join(round: Round, was: Deal, request: Request, now: Deal) {
  require keeps_the_rules(round, was, now), follows_request(round, was, request, now)
  require names.lists_nobody_twice(round, was), names.respells_no_withdrawal(round, was)
  claim adds_no_spelling(was, now)

  prove every reader: Text {
    if now.includes(reader) { round.readers.has(reader) or was.withdrawn.has(reader) }
  }
}

// Finds the next deal: lays the round out for the search, and has the rules settle what it finds.
import ./balance { Board, Fit, Slack, Stack }
import ./deal {
  Deal, Review, has_surplus, keeps_noted, keeps_the_rules, settle, takes_only_surplus,
}
import ./round { Application, Reader, Round }

// Each fills every empty seat that someone may take.
pub type Aim =
  | repair(Slack)  // leave other reviews where they are, and add to few packets
  | resize         // share out a change in the required number among everyone
  | rebalance      // also move reviews that are unfinished and have no notes

// `noted` holds the reviews that have notes.
pub fn next_deal(round: Round, was: Deal, noted: Set<Review>, aim: Aim) -> Deal {
  claim if succeeds {
    result.required == was.required and result.withdrawn == was.withdrawn
  }

  claim if succeeds { keeps_the_rules(round, was, result) }
  claim if succeeds { keeps_noted(round, was, noted, result) }
  claim if succeeds and aim is not :rebalance { takes_only_surplus(round, was, result) }
  claim if fails { has_surplus(round, was, was.required) }

  settle(round, was, noted, may_move: aim is :rebalance, proposal: search(round, was, noted, aim))
}

fn search(round: Round, was: Deal, noted: Set<Review>, aim: Aim) -> List<Review> {
  readers = active_readers(round, was)
  stacks = round.applications.map((name, _) => stack_for(round, was, noted, name, readers))
  var board = Board(stacks, readers.map(reader => round.readers[reader].limit))
  if aim is :resize { board.take_back_surplus() }
  board.take_back_excess()

  match aim {
    :repair(slack) => {
      numbers = List.filled_by(readers.size, number => number)
      board.hand_out_sparing(numbers.filter(number => is_quiet(round, was, readers[number])), slack)
    }
    :resize => board.hand_out()
    :rebalance => {
      board.hand_out()
      board.rebalance()
    }
  }

  proposal_from(board, round, readers)
}

// Whether this reader has a packet that nothing has to leave.
fn is_quiet(round: Round, deal: Deal, reader: Str) -> Bool {
  packet = deal.packet(reader)
  not packet.is_empty()
    and packet.all(application => round.allows(reader, application))
    and not deal.overloads(round, reader)
}

// The search numbers readers by their positions in this list.
fn active_readers(round: Round, deal: Deal) -> List<Text> {
  round.readers.keys().filter(reader => not deal.withdrawn.has(reader))
}

fn fit(reader: Reader, application: Application) -> Fit {
  if reader.has_conflict(application) { return :barred }
  if reader.knows_subject(application) { :expert } else { :generalist }
}

fn stack_for(round: Round, was: Deal, noted: Set<Review>, name: Str, readers: [Text]) -> Stack {
  application = round.applications[name]
  var holders = List<Int>(), pinned = List<Int>()
  for number, reader in readers {
    if not (was.holds(reader, name) and round.allows(reader, name)) { continue }

    holders.push(number)
    has_notes = noted.has(Review { reader, application: name })
    if has_notes or was.has_finished(reader, name) { pinned.push(number) }
  }

  finished_by_withdrawn = was.withdrawn.count(reader => was.review_stands(round, reader, name))
  Stack {
    pages: application.pages,
    copies: max(was.required - finished_by_withdrawn, 0),
    fits: readers.map(reader => fit(round.readers[reader], application)),
    holders,
    pinned,
    finished: pinned.filter(number => was.has_finished(readers[number], name)),
    readers: holders,
  }
}

fn proposal_from(board: Board, round: Round, readers: [Text]) -> List<Review> {
  var proposal = List<Review>()
  for index, stack in board.stacks {
    application = round.applications.key_at(index)
    for number in stack.readers {
      proposal.push(Review { reader: readers[number], application })
    }
  }

  proposal
}

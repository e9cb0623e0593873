// What each command does.
import io
import ./balance { Slack }
import ./moves { Move, moves_just }
import ./deal {
  Deal, Progress, Required, Review, has_surplus, keeps_noted, keeps_the_rules, takes_only_surplus,
}
import ./disk { Ledger }
import ./names {
  find_application, find_name, find_reader, is_listed, is_typed_as, loose_key, names_reader,
}
import ./packets { Delivery, PacketFile, current_digest }
import ./plan
import ./refusal { Refusal }
import ./report
import ./round { Round }

pub data Outcome { text: Text, needs_attention: Bool = false }

pub type Request =
  | deal(required: Required?, slack: Slack)
  | withdraw(readers: List<Text>, slack: Slack)
  | rebalance
  | move(application: Text, from: Text, to: Text)

// A change to the record that moves no documents. The names are as they were typed.
pub type Entry =
  | mark(reader: Text, applications: List<Text>, progress: Progress)
  | rejoin(reader: Text)

// Those who had withdrawn still have, and they're joined by just the readers who were named.
spec fn adds_just(round: Round, was: [Text], named: [Text], now: [Text]) -> Bool {
  (every reader in was { now.has(reader) })
    and (every typed in named {
      any reader in now { names_reader(round, typed, reader) }
    })
    and every reader in now {
      was.has(reader) or any typed in named { names_reader(round, typed, reader) }
    }
}

fn add_withdrawals(round: Round, was: [Text], named: [Text]) -> List<Text> {
  claim if succeeds { adds_just(round, was, named, result) }
  claim if fails {
    any typed in named { not is_listed(round, typed) }
  }

  var withdrawn = copy was
  for typed in named { withdrawn.push_unique(find_reader(round, typed)) }

  withdrawn
}

// The rules judge a deal by its own required number and withdrawals, so a plan could dodge them by
// changing either. This ties both to what was asked for, and a move to the review that it names.
spec fn follows_request(round: Round, was: Deal, request: Request, now: Deal) -> Bool {
  opaque

  match request {
    :deal(required, _) =>
      now.required == (required else was.required) and now.withdrawn == was.withdrawn
    :withdraw(named, _) =>
      now.required == was.required and adds_just(round, was.withdrawn, named, now.withdrawn)
    :rebalance => now.required == was.required and now.withdrawn == was.withdrawn
    :move(application, from, to) => now.required == was.required
      and now.withdrawn == was.withdrawn
      and any move: Move {
        is_typed_as(move.application, application)
          and names_reader(round, from, move.from)
          and names_reader(round, to, move.to)
          and moves_just(was, move, now)
      }
  }
}

fn plan_request(round: Round, was: Deal, noted: Set<Review>, request: Request) -> Deal {
  claim if succeeds { keeps_the_rules(round, was, result) }
  claim if succeeds { follows_request(round, was, request, result) }
  claim if succeeds and request is not :move(_, _, _) { keeps_noted(round, was, noted, result) }
  claim if succeeds and request is :deal(_, _) | :withdraw(_, _) {
    takes_only_surplus(round, was, result)
  }

  // Only a move is refused for more than a name that isn't listed, or readers who have to be
  // dropped.
  claim if fails {
    match request {
      :deal(required, _) => has_surplus(round, was, required else was.required)
      :withdraw(named, _) => has_surplus(round, was, was.required)
        or any typed in named { not is_listed(round, typed) }
      :rebalance => has_surplus(round, was, was.required)
      :move(_, _, _) => true
    }
  }

  match request {
    :deal(some(required), _) if required != was.required =>
      plan.next_deal(round, Deal { ..was, required }, noted, :resize)
    :deal(_, slack) => plan.next_deal(round, was, noted, :repair(slack))
    :withdraw(readers, slack) => {
      withdrawn = add_withdrawals(round, was.withdrawn, readers)
      plan.next_deal(round, Deal { ..was, withdrawn }, noted, :repair(slack))
    }
    :rebalance => plan.next_deal(round, was, noted, :rebalance)
    :move(application, from, to) => moves.next_deal(round, was, Move {
      application: find_application(round, application),
      from: find_reader(round, from),
      to: find_reader(round, to),
    })
  }
}

// The deal only has two spellings of a name if it had both before.
spec fn adds_no_spelling(was: Deal, now: Deal) -> Bool {
  every one: Text {
    every other: Text {
      if now.includes(one)
          and now.includes(other)
          and one != other
          and loose_key(one) == loose_key(other) {
        was.includes(one) and was.includes(other)
      }
    }
  }
}

proof fn only_the_listed_join(round: Round, was: Deal, request: Request, now: Deal) {
  require keeps_the_rules(round, was, now), follows_request(round, was, request, now)
  require names.lists_nobody_twice(round, was), names.respells_no_withdrawal(round, was)
  claim adds_no_spelling(was, now)

  prove every reader: Text {
    if now.includes(reader) { round.readers.has(reader) or was.withdrawn.has(reader) }
  }
}

// Plans a change to the packets, and carries it out if `applies`.
pub fn redeal(path: Path, request: Request, applies: Bool) -> Outcome {
  // A preview changes nothing.
  claim if not applies {
    disk.save_ledger never called and disk.carry_out never called
  }

  // Nor does a request that's refused.
  claim before disk.save_ledger(_, _) { plan_request returned _ }
  claim before disk.carry_out(_, _, _) { plan_request returned _ }

  claim never uses files except [
    files.read,
    io.Folder.open_to_edit,
    io.Folder.lock,
    disk.save_ledger,
    disk.carry_out,
  ]

  // Judged by what was read, the saved deal keeps the rules, and no copy breaks a conflict.
  claim before disk.save_ledger(_, saved) {
    last disk.read_round returned listed
      and last disk.read_ledger returned loaded
      and keeps_the_rules(listed, loaded.deal, saved.deal)
      and follows_request(listed, loaded.deal, request, saved.deal)
  }

  // The rules go by exact names, so a second spelling would escape its reader's conflicts.
  claim before disk.save_ledger(_, saved) {
    last disk.read_ledger returned loaded and adds_no_spelling(loaded.deal, saved.deal)
  }

  // An edition that was forgotten would pass for a reader's notes, and could never be taken back.
  claim before disk.save_ledger(_, saved) {
    last disk.read_ledger returned loaded
      and every edition in loaded.editions { saved.editions.has(edition) }
  }

  // A file is only recorded as given if it was found that way, or once that version has been
  // copied.
  claim before disk.save_ledger(_, saved) {
    last disk.read_library returned documents
      and last disk.read_packets returned found
      and saved.handouts is some(handouts)
      and every given, handout in handouts {
        handout.digest is none
          or found.handout(given) == handout
          or (disk.copy_in(document: handout.document, file: given) returned true
            and handout.digest
              == current_digest(PacketFile { ..given, path: handout.document }, documents))
      }
  }

  // Reviews with notes stay, and only a rebalance takes any other from someone who could keep it.
  // A move takes just the one that it names, as `follows_request` says.
  claim before disk.save_ledger(_, saved) {
    last disk.read_round returned listed
      and last disk.read_ledger returned loaded
      and last disk.read_packets returned found
      and if request is not :move(_, _, _) {
        keeps_noted(listed, loaded.deal, found.noted_reviews(), saved.deal)
          and (request is :rebalance or takes_only_surplus(listed, loaded.deal, saved.deal))
      }
  }

  claim before disk.copy_in(_, _, file, _) {
    last disk.read_round returned listed
      and listed.allows(file.review.reader, file.review.application)
  }

  // Each copy is of a document that share.txt lists, for a reader who holds it in the saved deal.
  claim before disk.copy_in(_, document, _, _) {
    last disk.read_share_list returned share_list and share_list.shares(document)
  }

  claim before disk.copy_in(_, _, file, _) {
    last disk.save_ledger(_, saved) returned _
      and saved.deal.holds(file.review.reader, file.review.application)
  }

  // If it succeeds, each folder that was found in a packet where it's barred has been moved out.
  claim if succeeds and applies { disk.save_ledger returned _ and disk.carry_out returned _ }
  claim before disk.carry_out(_, planned, _) {
    last disk.read_round returned listed
      and last disk.read_packets returned found
      and every review, _ in found.folders {
        listed.allows(review.reader, review.application) or planned.folders_out.has(review)
      }
  }

  // A deal that's saved with an application short never passes quietly.
  claim if succeeds and applies and not result.needs_attention {
    last disk.read_round returned listed
      and last disk.save_ledger(_, saved) returned _
      and every name, _ in listed.applications {
        saved.deal.reader_count(name) == saved.deal.required
      }
  }

  folder = if applies { io.Folder.open_to_edit(path) } else { io.Folder.open_to_read(path) }
  _lock = folder.lock(shared: not applies)
  round = disk.read_round(folder)
  library = disk.read_library(folder, round)
  ledger = disk.read_ledger(folder, round)
  packets = disk.read_packets(folder, round, ledger, library)

  was = ledger.deal
  noted = packets.noted_reviews()
  now = plan_request(round, was, noted, request)
  proof only_the_listed_join(round, was, request, now)
  filing = packets.filing_for(round, now, library)

  // A run that was interrupted printed nothing, so its warning falls to this one.
  newly_barred = Set.of(ledger.newly_barred + was.barred_holders(round)).keys()
  var blocked = Set<Delivery>()
  if applies {
    // The deal is saved first, so that after a crash the next run finishes the same one.
    begun = Ledger {
      deal: now,
      editions: packets.editions,
      handouts: packets.handouts_during(filing),
      newly_barred,
    }

    disk.save_ledger(folder, begun)
    {
      blocked = disk.carry_out(folder, filing, library)
      done = Ledger {
        ..begun,
        handouts: packets.handouts_after(filing, blocked, library),
        newly_barred: [],
      }

      if done != begun { disk.save_ledger(folder, done) }
    } catch e {
      fail Refusal("{e.unquoted()}. The deal is saved: run `deal --apply` to finish the packets")
    }
  }

  to_check = packets.hiding_places(newly_barred, filing) + packets.barred_folders(round, filing)
  text = report.join([
    report.changes(round, was, noted, now, is_by_hand: request is :move(_, _, _)),
    report.documents(library),
    report.documents_in_common(library),
    report.conflicts(round),
    report.loads(round, now),
    report.set_aside(filing, packets),
    report.strays(filing.strays_out),
    report.second_copies(round, filing.copies),
    report.shortages(round, now),
    report.blocked_copies(blocked),
    report.check_by_hand(to_check),
    report.closing_line(filing.copies.size - blocked.size, applies),
  ])
  is_short = not now.short_applications(round).is_empty()
  Outcome { text, needs_attention: is_short or not blocked.is_empty() or not to_check.is_empty() }
}

pub fn status(path: Path) -> Outcome {
  // It only passes if each reader has been given the current version of all that they're to read.
  claim if succeeds and not result.needs_attention {
    last disk.read_library returned documents
      and last disk.read_ledger returned loaded
      and last disk.read_packets returned found
      and found.are_up_to_date(loaded.deal, documents)
  }

  // Nor does it pass while anyone has work of their own in a barred application's folder.
  claim if succeeds and not result.needs_attention {
    last disk.read_round returned listed
      and last disk.read_packets returned found
      and found.have_no_barred_work(listed)
  }

  folder = io.Folder.open_to_read(path)
  _lock = folder.lock(shared: true)
  round = disk.read_round(folder)
  library = disk.read_library(folder, round)
  ledger = disk.read_ledger(folder, round)
  packets = disk.read_packets(folder, round, ledger, library)

  deal = ledger.deal
  filing = packets.filing_for(round, deal, library)
  problems = report.join([
    report.overdue_removals(round, deal),
    report.overloads(round, deal),
    report.shortages(round, deal),
    report.overdue_filing(filing),
  ])
  to_check = packets.barred_folders(round, filing)
  text = report.join([
    report.reviews(round, deal, packets),
    report.loads(round, deal),
    problems,
    report.check_by_hand(to_check),
  ])
  Outcome { text, needs_attention: not problems.is_empty() or not to_check.is_empty() }
}

// The same people hold the same applications, and each needs as many readers as before.
spec fn moves_nothing(was: Deal, now: Deal) -> Bool {
  now.required == was.required and every reader: Text {
    every application: Text {
      now.holds(reader, application) == was.holds(reader, application)
    }
  }
}

// A review's progress has only changed as asked, and none is newly finished despite a conflict.
spec fn marks_only(
  round: Round,
  was: Deal,
  typed_reader: Text,
  named: [Text],
  progress: Progress,
  now: Deal,
) -> Bool {
  every reader: Text {
    every application: Text {
      if now.has_finished(reader, application) != was.has_finished(reader, application) {
        names_reader(round, typed_reader, reader)
          and (any typed in named { is_typed_as(application, typed) })
          and now.has_finished(reader, application) == (progress is :finished)
          and (progress is :unfinished or round.allows(reader, application))
      }
    }
  }
}

spec fn has_marked(deal: Deal, reader: Text, named: [Text], progress: Progress) -> Bool {
  every typed in named {
    any application, _ in deal.panels {
      is_typed_as(application, typed)
        and deal.holds(reader, application)
        and deal.has_finished(reader, application) == (progress is :finished)
    }
  }
}

// The entry has been recorded, and nothing else has.
spec fn follows_entry(round: Round, was: Deal, entry: Entry, now: Deal) -> Bool {
  match entry {
    :mark(typed, named, progress) => now.withdrawn == was.withdrawn
      and marks_only(round, was, typed, named, progress, now)
      and any reader, _ in round.readers {
        names_reader(round, typed, reader) and has_marked(now, reader, named, progress)
      }
    :rejoin(typed) => identical(now.panels, was.panels)
      and (any reader, _ in round.readers {
        names_reader(round, typed, reader) and not now.withdrawn.has(reader)
      })
      and (every reader in now.withdrawn { was.withdrawn.has(reader) })
      and every reader in was.withdrawn {
        now.withdrawn.has(reader) or names_reader(round, typed, reader)
      }
  }
}

pub fn change_record(path: Path, entry: Entry) -> Outcome {
  claim never uses files except [
    files.read,
    io.Folder.open_to_edit,
    io.Folder.lock,
    disk.save_ledger,
  ]
  claim if succeeds { disk.save_ledger returned _ }
  claim before disk.save_ledger(_, saved) {
    last disk.read_round returned listed
      and last disk.read_ledger returned loaded
      and identical(saved.editions, loaded.editions)
      and identical(saved.handouts, loaded.handouts)
      and moves_nothing(loaded.deal, saved.deal)
      and follows_entry(listed, loaded.deal, entry, saved.deal)
  }

  folder = io.Folder.open_to_edit(path)
  _lock = folder.lock()
  round = disk.read_round(folder)
  var ledger = disk.read_ledger(folder, round)
  text = match entry {
    :mark(reader, applications, progress) =>
      mark(round, edit ledger.deal, reader, applications, progress)
    :rejoin(reader) => rejoin(round, edit ledger.deal, reader)
  }

  disk.save_ledger(folder, ledger)
  Outcome { text }
}

// This and `rejoin` return what to print.
fn mark(
  round: Round,
  edit deal: Deal,
  typed_reader: Text,
  named: [Text],
  progress: Progress,
) -> Text {
  claim moves_nothing(old deal, deal)
  claim if succeeds {
    follows_entry(round, old deal, :mark(typed_reader, named, progress), deal)
  }

  reader = find_reader(round, typed_reader)
  for at, typed in named {
    invariant has_marked(deal, reader, named[..at], progress)
    invariant marks_only(round, old deal, typed_reader, named, progress, deal)

    application =
      find_name(deal.packet(reader), typed) else fail Refusal("{typed} isn't in {reader}'s packet")
    if progress is :finished and not round.allows(reader, application) {
      fail Refusal("{reader} may no longer review {application}. Run `deal` to see why")
    }

    deal.mark(reader, application, progress)
  }

  held = deal.packet(reader).size.with_noun("review", "reviews")
  "{reader} has finished {deal.finished_count(reader)} of {held}.\n"
}

fn rejoin(round: Round, edit deal: Deal, typed_reader: Str) -> Text {
  reader = find_reader(round, typed_reader)
  deal.withdrawn.retain(name => name != reader)
  "{reader} can be dealt applications again.\n"
}

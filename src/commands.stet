// What each command reads, saves and copies, and in what order.
import io
import ./deal { keeps_noted, keeps_the_rules, takes_only_surplus }
import ./disk { Ledger, RoundFiles }
import ./entries { Entry, follows_entry, moves_nothing }
import ./packets { Delivery, Place, current_digest, saved_handouts }
import ./plan { Plan }
import ./refusal { Refusal }
import ./report
import ./requests { Request, adds_no_spelling, follows_request, only_the_listed_join, plan_request }

pub data Outcome { text: Text, needs_attention: Bool = false }

// Plans a change to the packets, and carries it out if `applies`.
pub fn redeal(path: Path, request: Request, applies: Bool) -> Outcome {
  // A preview changes nothing.
  claim if not applies {
    disk.save_ledger never called and disk.carry_out never called
  }

  // Nor does a request that's refused.
  claim before disk.save_ledger(_, _) { plan_request returned _ }
  claim before disk.carry_out(_, _, _) { plan_request returned _ }

  claim never uses files except [
    files.read,
    io.Folder.open_to_edit,
    io.Folder.lock,
    disk.save_ledger,
    disk.carry_out,
  ]

  // Judged by what was read, the saved deal keeps the rules, and no copy breaks a conflict.
  claim before disk.save_ledger(_, saved) {
    last disk.read_round returned listed
      and last disk.read_ledger returned loaded
      and keeps_the_rules(listed, loaded.deal, saved.deal)
      and follows_request(listed, loaded.deal, request, saved.deal)
  }

  // The rules go by exact names, so a second spelling would escape its reader's conflicts.
  claim before disk.save_ledger(_, saved) {
    last disk.read_ledger returned loaded and adds_no_spelling(loaded.deal, saved.deal)
  }

  // An edition that was forgotten would pass for a reader's notes, and could never be taken back.
  claim before disk.save_ledger(_, saved) {
    last disk.read_ledger returned loaded
      and every edition in loaded.editions { saved.editions.has(edition) }
  }

  // A file is only recorded as given if it was found that way, or once that version has been
  // copied.
  claim before disk.save_ledger(_, saved) {
    last disk.read_library returned documents
      and last disk.read_packets returned found
      and saved.handouts is some(handouts)
      and every given, handout in handouts {
        handout.digest is none
          or found.handout(Place.inside(given.review, given.path)) == handout
          or (disk.copy_in(delivery: Delivery {
            review: given.review,
            document: handout.document,
            name: given.path,
          }) returned true
            and handout.digest
              == current_digest(Place.inside(given.review, handout.document), documents))
      }
  }

  // Reviews with notes stay, and only a rebalance takes any other from someone who could keep it.
  // A move takes just the one that it names, as `follows_request` says.
  claim before disk.save_ledger(_, saved) {
    last disk.read_round returned listed
      and last disk.read_ledger returned loaded
      and last disk.read_packets returned found
      and if request is not :move(_, _, _) {
        keeps_noted(listed, loaded.deal, found.noted_reviews(), saved.deal)
          and (request is :rebalance or takes_only_surplus(listed, loaded.deal, saved.deal))
      }
  }

  claim before disk.copy_in(_, delivery, _) {
    last disk.read_round returned listed
      and listed.allows(delivery.review.reader, delivery.review.application)
  }

  // Each copy is of a document that share.txt lists, for a reader who holds it in the saved deal.
  claim before disk.copy_in(_, delivery, _) {
    last disk.read_share_list returned share_list and share_list.shares(delivery.document)
  }

  claim before disk.copy_in(_, delivery, _) {
    last disk.save_ledger(_, saved) returned _
      and saved.deal.holds(delivery.review.reader, delivery.review.application)
  }

  // If it succeeds, each folder that was found in a packet where it's barred has been moved out.
  claim if succeeds and applies { disk.save_ledger returned _ and disk.carry_out returned _ }
  claim before disk.carry_out(_, planned, _) {
    last disk.read_round returned listed
      and last disk.read_packets returned found
      and every place, _ in found.items {
        if found.is_review_folder(place) {
          listed.allows(place.reader, place.top) or planned.removals.has(place)
        }
      }
  }

  // A deal that's saved with an application short never passes quietly.
  claim if succeeds and applies and not result.needs_attention {
    last disk.read_round returned listed
      and last disk.save_ledger(_, saved) returned _
      and every name, _ in listed.applications {
        saved.deal.reader_count(name) == saved.deal.required
      }
  }

  folder = if applies { io.Folder.open_to_edit(path) } else { io.Folder.open_to_read(path) }
  _lock = folder.lock(shared: not applies)
  files = disk.read_all(folder)
  plan = Plan(files, request)
  proof only_the_listed_join(files.round, files.ledger.deal, request, plan.change.now)
  blocked = if applies { apply(folder, files, plan) } else { Set<Delivery>() }

  is_short = not plan.change.now.short_applications(files.round).is_empty()
  Outcome {
    text: report.of_plan(files, plan, blocked, applies),
    needs_attention: is_short or not blocked.is_empty() or not plan.to_check.is_empty(),
  }
}

// Saves the deal first, so that after a crash the next run finishes the same one. Returns the
// copies that something of a reader's was in the way of.
fn apply(folder: io.Folder, files: RoundFiles, plan: Plan) -> Set<Delivery> {
  RoundFiles { library, packets, .. } = files
  begun = Ledger {
    deal: plan.change.now,
    editions: packets.editions,
    handouts: saved_handouts(packets.handouts_during(plan.filing)),
    newly_barred: plan.newly_barred,
  }

  disk.save_ledger(folder, begun)
  {
    blocked = disk.carry_out(folder, plan.filing, library)
    handouts = saved_handouts(packets.handouts_after(plan.filing, blocked, library))
    done = Ledger { ..begun, handouts, newly_barred: [] }
    if done != begun { disk.save_ledger(folder, done) }
    blocked
  } catch e {
    fail Refusal("{e.unquoted()}. The deal is saved: run `deal --apply` to finish the packets")
  }
}

pub fn status(path: Path) -> Outcome {
  // It only passes if each reader has been given the current version of all that they're to read.
  claim if succeeds and not result.needs_attention {
    last disk.read_library returned documents
      and last disk.read_ledger returned loaded
      and last disk.read_packets returned found
      and found.are_up_to_date(loaded.deal, documents)
  }

  // Nor does it pass while anyone has work of their own in a barred application's folder.
  claim if succeeds and not result.needs_attention {
    last disk.read_round returned listed
      and last disk.read_packets returned found
      and found.have_no_barred_work(listed)
  }

  folder = io.Folder.open_to_read(path)
  _lock = folder.lock(shared: true)
  RoundFiles { round, library, ledger, packets } = disk.read_all(folder)

  filing = packets.filing_for(round, ledger.deal, library)
  problems = report.problems(round, ledger.deal, filing)
  to_check = packets.barred_folders(round, filing)
  Outcome {
    text: report.of_status(round, ledger.deal, packets.noted_reviews(), problems, to_check),
    needs_attention: not problems.is_empty() or not to_check.is_empty(),
  }
}

pub fn change_record(path: Path, entry: Entry) -> Outcome {
  claim never uses files except [
    files.read,
    io.Folder.open_to_edit,
    io.Folder.lock,
    disk.save_ledger,
  ]
  claim if succeeds { disk.save_ledger returned _ }
  claim before disk.save_ledger(_, saved) {
    last disk.read_round returned listed
      and last disk.read_ledger returned loaded
      and identical(saved.editions, loaded.editions)
      and identical(saved.handouts, loaded.handouts)
      and moves_nothing(loaded.deal, saved.deal)
      and follows_entry(listed, loaded.deal, entry, saved.deal)
  }

  folder = io.Folder.open_to_edit(path)
  _lock = folder.lock()
  round = disk.read_round(folder)
  var ledger = disk.read_ledger(folder, round)
  text = entries.record(round, edit ledger.deal, entry)
  disk.save_ledger(folder, ledger)
  Outcome { text }
}

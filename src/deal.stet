// Who reads what, and the rules that every deal keeps. The search for a balanced deal only makes
// a proposal. `settle` decides, and its claims hold whatever was proposed.
import ./round { Round }

pub type Required = Int where it >= 1
pub type Progress = unfinished | finished

// The readers of one application. As they're a Map's keys, nobody can be on a panel twice.
pub type Panel = Map<Text, Progress>

pub data Deal {
  required: Required = 3,  // readers for each application
  withdrawn: List<Text> = [],
  panels: Map<Text, Panel> = Map(),  // by application
}

pub data Review { reader: Text, application: Text }

// An application has more finished reviews than the number of readers that's now required.
pub data TooManyFinished { application: Text }

pub fn Deal.holds(self, reader: Str, application: Str) -> Bool {
  @panels.get(application) is some(panel) and panel.has(reader)
}

pub fn Deal.has_finished(self, reader: Str, application: Str) -> Bool {
  @panels.get(application) is some(panel) and panel.get(reader) == :finished
}

pub fn Deal.packet(self, reader: Str) -> List<Text> {
  @panels.keys().filter(application => @holds(reader, application))
}

// Whether this reader holds a review or has withdrawn.
pub fn Deal.includes(self, reader: Str) -> Bool {
  @withdrawn.has(reader) or @panels.any((_, panel) => panel.has(reader))
}

fn Deal.reviews(self) -> List<Review> {
  claim every review in result { @holds(review.reader, review.application) }
  claim every application, panel in @panels {
    every reader, _ in panel { result.has(Review { reader, application }) }
  }

  @panels.keys().flat_map(application => {
    @panels[application].keys().map(reader => Review { reader, application })
  })
}

pub fn Deal.finished_count(self, reader: Str) -> Int {
  @panels.count((_, panel) => panel.get(reader) == :finished)
}

pub fn Deal.reader_count(self, application: Str) -> Size {
  if @panels.get(application) is some(panel) { panel.size } else { 0 }
}

pub spec fn Deal.pages_held(self, round: Round, reader: Str) -> Int {
  round.applications.keys().sum(name => @pages_of(round, reader, name))
}

spec fn Deal.pages_of(self, round: Round, reader: Str, name: Str) -> Int {
  if @holds(reader, name) and round.applications.get(name) is some(listed) {
    listed.pages
  } else {
    0
  }
}

// The pages of the listed applications in this reader's packet, finished or not.
pub fn Deal.load(self, round: Round, reader: Str) -> Int {
  claim result == @pages_held(round, reader)

  round.applications.keys()
    .sum(name => if @holds(reader, name) { Int(round.applications[name].pages) } else { 0 })
}

pub fn Deal.loads(self, round: Round) -> Map<Text, Int> {
  claim every reader, _ in round.readers { result.get(reader) == @pages_held(round, reader) }

  Map.of(round.readers.keys(), reader => (reader, @load(round, reader)))
}

// Whether this reader is above their limit, and has a review that they haven't finished.
pub fn Deal.overloads(self, round: Round, reader: Str) -> Bool {
  not round.readers[reader].accepts(@load(round, reader))
    and @panels.any((_, panel) => panel.get(reader) == :unfinished)
}

// Whether this reader can be asked to review the application.
pub fn Deal.may_ask(self, round: Round, reader: Str, application: Str) -> Bool {
  round.allows(reader, application) and not @withdrawn.has(reader)
}

// The readers who may be asked to join this application's panel, and either have room for it beside
// their `loads` or have none.
pub fn Deal.candidates(
  self,
  round: Round,
  loads: Map<Text, Int>,
  application: Str,
  has_room: Bool,
) -> List<Text> {
  round.readers.keys().filter(reader => {
    round.has_room(loads[reader], reader, application) == has_room
      and not @holds(reader, application)
      and @may_ask(round, reader, application)
  })
}

// A finished review stands even if its reader withdraws. Only a conflict voids it.
pub fn Deal.review_stands(self, round: Round, reader: Str, application: Str) -> Bool {
  @has_finished(reader, application) and round.allows(reader, application)
}

// The readers who hold a listed application with which they have a conflict.
pub fn Deal.barred_holders(self, round: Round) -> List<Text> {
  round.readers.keys().filter(reader => @packet(reader).any(name => round.bars(reader, name)))
}

pub fn Deal.mark(edit self, reader: Str, application: Str, progress: Progress) {
  require @holds(reader, application)
  claim @has_finished(reader, application) == (progress is :finished)
  claim every who: Text {
    every what: Text { @holds(who, what) == (old self).holds(who, what) }
  }

  claim every who: Text {
    every what: Text {
      if who != reader or what != application {
        @has_finished(who, what) == (old self).has_finished(who, what)
      }
    }
  }

  @panels[application][reader] = progress
}

pub fn Deal.short_applications(self, round: Round) -> List<Text> {
  claim every name, _ in round.applications {
    result.has(name) == (@reader_count(name) < @required)
  }

  round.applications.keys().filter(name => @reader_count(name) < @required)
}

spec fn is_free_of_conflicts(round: Round, deal: Deal) -> Bool {
  every application, panel in deal.panels {
    every reader, _ in panel { round.allows(reader, application) }
  }
}

// An application has the required number of readers, or has fewer and everyone who may read it
// and has room for it.
pub spec fn has_enough_readers(round: Round, deal: Deal) -> Bool {
  every name, application in round.applications {
    deal.reader_count(name) == deal.required
      or (deal.reader_count(name) < deal.required and every reader, person in round.readers {
        deal.holds(reader, name)
          or deal.withdrawn.has(reader)
          or person.has_conflict(application)
          or (person.limit is some(limit)
            and deal.pages_held(round, reader) + application.pages > limit)
      })
  }
}

// The finished reviews are the same as before, less any that a conflict voids. They're all that a
// withdrawn reader still holds.
spec fn has_same_finished_reviews(round: Round, was: Deal, now: Deal) -> Bool {
  every name, application in round.applications {
    every reader, person in round.readers {
      now.has_finished(reader, name)
          == (was.has_finished(reader, name) and not person.has_conflict(application))
        and if now.withdrawn.has(reader) and now.holds(reader, name) {
          was.has_finished(reader, name)
        }
    }
  }
}

// A reader who is above their limit holds only finished reviews.
pub spec fn keeps_limits(round: Round, deal: Deal) -> Bool {
  every reader, person in round.readers {
    if person.limit is some(limit) and deal.pages_held(round, reader) > limit {
      every _, panel in deal.panels { panel.get(reader) != :unfinished }
    }
  }
}

pub spec fn keeps_the_rules(round: Round, was: Deal, now: Deal) -> Bool {
  is_free_of_conflicts(round, now)
    and has_enough_readers(round, now)
    and has_same_finished_reviews(round, was, now)
    and keeps_limits(round, now)
}

pub spec fn has_surplus(round: Round, deal: Deal, required: Int) -> Bool {
  any name, _ in round.applications { deal.reader_count(name) > required }
}

// Whether this reader held the application and may still be asked to read it, but no longer has it.
spec fn is_taken_away(round: Round, was: Deal, now: Deal, reader: Str, application: Str) -> Bool {
  was.holds(reader, application)
    and now.may_ask(round, reader, application)
    and not now.holds(reader, application)
}

// The pages of the reviews that stay with this reader.
spec fn pages_kept(round: Round, was: Deal, now: Deal, reader: Text) -> Int {
  round.applications.keys().sum(name => {
    if was.holds(reader, name) { now.pages_of(round, reader, name) } else { 0 }
  })
}

// The pages of those among them that are finished or have notes.
spec fn pages_pinned(round: Round, was: Deal, noted: Set<Review>, now: Deal, reader: Text) -> Int {
  round.applications.keys().sum(name => {
    if is_pinned(was, noted, reader, name) { now.pages_of(round, reader, name) } else { 0 }
  })
}

// The reader has finished this review, or has notes on it.
spec fn is_pinned(deal: Deal, noted: Set<Review>, reader: Text, application: Text) -> Bool {
  deal.holds(reader, application)
    and (noted.has(Review { reader, application }) or deal.has_finished(reader, application))
}

// Nobody loses an application, unless it had more readers than are now required, or doesn't fit
// beside those that they keep.
pub spec fn takes_only_surplus(round: Round, was: Deal, now: Deal) -> Bool {
  every application, _ in round.applications {
    every reader, _ in round.readers {
      if is_taken_away(round, was, now, reader, application) {
        was.reader_count(application) > now.required
          or not round.fits_beside(pages_kept(round, was, now, reader), reader, application)
      }
    }
  }
}

// A review with notes stays, unless it doesn't fit beside the finished ones and those with notes
// that stay. It may also go if its application had more readers than are now required, and all who
// still have it have notes too, or have finished.
pub spec fn keeps_noted(round: Round, was: Deal, noted: Set<Review>, now: Deal) -> Bool {
  every application, _ in round.applications {
    every reader, _ in round.readers {
      if noted.has(Review { reader, application })
          and is_taken_away(round, was, now, reader, application)
          and round.fits_beside(pages_pinned(round, was, noted, now, reader), reader, application) {
        was.reader_count(application) > now.required and every other, _ in round.readers {
          if now.holds(other, application) { is_pinned(was, noted, other, application) }
        }
      }
    }
  }
}

spec fn seats_only_the_eligible(round: Round, was: Deal, application: Str, panel: Panel) -> Bool {
  every reader, progress in panel {
    if progress is :finished {
      was.review_stands(round, reader, application)
    } else {
      was.may_ask(round, reader, application)
    }
  }
}

spec fn keeps_finished(round: Round, was: Deal, application: Str, panel: Panel) -> Bool {
  every reader, _ in round.readers {
    if was.review_stands(round, reader, application) { panel.get(reader) == :finished }
  }
}

spec fn is_fair_panel(round: Round, was: Deal, application: Str, panel: Panel) -> Bool {
  panel.size <= was.required
    and seats_only_the_eligible(round, was, application, panel)
    and keeps_finished(round, was, application, panel)
}

fn finished_panel(round: Round, was: Deal, application: Str) -> Panel {
  claim seats_only_the_eligible(round, was, application, result)
  claim keeps_finished(round, was, application, result)
  claim every reader, _ in result { was.has_finished(reader, application) }

  var panel: Panel = Map()
  for reader, _ in round.readers {
    invariant every seen, _ in round.readers {
      if not _rest.has(seen) and was.review_stands(round, seen, application) {
        panel.get(seen) == :finished
      }
    }

    if was.review_stands(round, reader, application) { panel[reader] = :finished }
  }

  panel
}

// A panel of an application's earlier readers is no larger than theirs, and smaller if it lacks
// one.
proof fn count_earlier_readers(was: Deal, application: Str, panel: Panel) {
  require every reader, _ in panel { was.holds(reader, application) }
  claim panel.size <= was.reader_count(application)
  claim every reader: Text {
    if was.holds(reader, application) and not panel.has(reader) {
      panel.size < was.reader_count(application)
    }
  }

  if was.panels.get(application) is some(earlier) {
    pigeonhole(panel.keys(), reader => reader, earlier.keys())
  }
}

// The next deal while its seats are being filled, with each reader's pages so far.
data Draft { deal: Deal, loads: Map<Text, Int> }

// It keeps every rule, except that it may have seats left to fill.
spec fn Draft.is_sound(self, round: Round, was: Deal) -> Bool {
  @deal.required == was.required
    and @deal.withdrawn == was.withdrawn
    and (every name, _ in round.applications { @deal.panels.has(name) })
    and (every name, panel in @deal.panels { is_fair_panel(round, was, name, panel) })
    and (every reader, _ in round.readers { @loads.get(reader) == @deal.pages_held(round, reader) })
    and keeps_limits(round, @deal)
}

// The reader has this seat, or can't be given it however many more are filled.
spec fn is_decided(round: Round, was: Deal, now: Deal, review: Review) -> Bool {
  Review { reader, application } = review
  now.holds(reader, application)
    or not was.may_ask(round, reader, application)
    or now.reader_count(application) >= was.required
    or not round.fits_beside(now.pages_held(round, reader), reader, application)
}

// Nobody has lost a seat, and no panel that was full has changed.
spec fn only_fills(round: Round, earlier: Deal, now: Deal) -> Bool {
  (every reader: Text {
    every application: Text {
      if earlier.holds(reader, application) {
        now.holds(reader, application)
      } else if earlier.reader_count(application) >= earlier.required {
        not now.holds(reader, application)
      }
    }
  })
    and (every name: Text { now.reader_count(name) >= earlier.reader_count(name) })
    and every reader, _ in round.readers {
      now.pages_held(round, reader) >= earlier.pages_held(round, reader)
    }
}

spec fn adds_only(earlier: Deal, reviews: [Review], now: Deal) -> Bool {
  every reader: Text {
    every application: Text {
      if now.holds(reader, application) {
        earlier.holds(reader, application) or reviews.has(Review { reader, application })
      }
    }
  }
}

// Starts with just the finished reviews, whatever the limits.
fn Draft.new(round: Round, was: Deal) -> Draft {
  claim if fails { has_surplus(round, was, was.required) }
  claim if succeeds { result.is_sound(round, was) }
  claim if succeeds {
    every name, panel in result.deal.panels {
      every reader, _ in panel { was.has_finished(reader, name) }
    }
  }

  var panels = Map<Text, Panel>()
  for application, _ in round.applications {
    invariant every name, panel in panels { is_fair_panel(round, was, name, panel) }
    invariant every name, panel in panels {
      every reader, progress in panel { was.has_finished(reader, name) and progress is :finished }
    }

    finished = finished_panel(round, was, application)
    proof count_earlier_readers(was, application, finished)
    if finished.size > was.required { fail TooManyFinished { application } }

    panels[application] = finished
  }

  deal = Deal { required: was.required, withdrawn: was.withdrawn, panels }
  Draft { deal, loads: deal.loads(round) }
}

// One more seat adds its pages to its reader's load, and to nobody else's.
proof fn count_new_seat(round: Round, earlier: Deal, seat: Review, now: Deal, reader: Text) {
  require round.applications.has(seat.application)
  require not earlier.holds(seat.reader, seat.application)
  require every name: Text {
    now.holds(reader, name)
      == (earlier.holds(reader, name) or (reader == seat.reader and name == seat.application))
  }

  claim now.pages_held(round, reader)
    == earlier.pages_held(round, reader)
      + if reader == seat.reader { round.applications[seat.application].pages } else { 0 }
}

// Seats the reader if the application needs them, and they may be asked and have room.
fn Draft.offer(edit self, round: Round, was: Deal, review: Review) {
  proved require @is_sound(round, was)
  claim @is_sound(round, was)
  claim is_decided(round, was, @deal, review)
  claim only_fills(round, old @deal, @deal)
  claim adds_only(old @deal, [review], @deal)

  Review { reader, application } = review
  if @deal.reader_count(application) < was.required
      and not @deal.holds(reader, application)
      and was.may_ask(round, reader, application)
      and round.has_room(@loads[reader], reader, application) {
    @deal.panels[application][reader] = :unfinished
    @loads[reader] += round.applications[application].pages
    prove every who, _ in round.readers {
      @deal.pages_held(round, who)
        == (old @deal).pages_held(round, who)
          + if who == reader { round.applications[application].pages } else { 0 }
    } by {
      count_new_seat(round, old @deal, review, @deal, who)
    }
  }
}

fn Draft.offer_each(edit self, round: Round, was: Deal, reviews: [Review]) {
  proved require @is_sound(round, was)
  claim @is_sound(round, was)
  claim every review in reviews { is_decided(round, was, @deal, review) }
  claim only_fills(round, old @deal, @deal)
  claim adds_only(old @deal, reviews, @deal)

  for review in reviews { @offer(round, was, review) }
}

proof fn complete_draft(round: Round, was: Deal, draft: Draft) {
  require draft.is_sound(round, was)
  require every application, _ in round.applications {
    every reader, _ in round.readers {
      is_decided(round, was, draft.deal, Review { reader, application })
    }
  }

  claim keeps_the_rules(round, was, draft.deal)
}

// If only earlier readers are seated, one who's left out of a full panel was surplus.
proof fn full_means_surplus(was: Deal, stage: Deal, reader: Text, application: Text) {
  require every other: Text {
    if stage.holds(other, application) { was.holds(other, application) }
  }

  claim if was.holds(reader, application) and not stage.holds(reader, application) {
    was.reader_count(application) > stage.reader_count(application)
  }

  if stage.panels.get(application) is some(panel) { count_earlier_readers(was, application, panel) }
}

// `stage` is the draft once those with notes have been offered their seats.
proof fn notes_come_first(round: Round, was: Deal, noted: Set<Review>, stage: Deal, now: Deal) {
  require stage.required == was.required, now.required == was.required
  require now.withdrawn == was.withdrawn, only_fills(round, stage, now)
  require every review in noted {
    if was.holds(review.reader, review.application) { is_decided(round, was, stage, review) }
  }

  require every reader: Text {
    every application: Text {
      if stage.holds(reader, application) {
        is_pinned(was, noted, reader, application)
          or (was.holds(reader, application)
            and was.is_secure(round, Review { reader, application }))
      }
    }
  }

  claim keeps_noted(round, was, noted, now)

  prove every reader, person in round.readers {
    if person.limit is not none {
      stage.pages_held(round, reader) <= pages_pinned(round, was, noted, now, reader)
    }
  } by {
    sum_le(
      round.applications.keys(),
      name => stage.pages_of(round, reader, name),
      name => if is_pinned(was, noted, reader, name) {
        now.pages_of(round, reader, name)
      } else {
        0
      },
    )
  }

  prove every application, _ in round.applications {
    every reader, _ in round.readers {
      if was.holds(reader, application) and not stage.holds(reader, application) {
        was.reader_count(application) > stage.reader_count(application)
      }
    }
  } by {
    full_means_surplus(was, stage, reader, application)
  }
}

// `stage` is the draft once all who held a seat have been offered it, and nobody else has.
proof fn holders_come_next(round: Round, was: Deal, stage: Deal, now: Deal) {
  require now.required == was.required, now.withdrawn == was.withdrawn
  require only_fills(round, stage, now)
  require every review: Review {
    if was.holds(review.reader, review.application) { is_decided(round, was, stage, review) }
  }

  require every reader: Text {
    every application: Text {
      if stage.holds(reader, application) { was.holds(reader, application) }
    }
  }

  claim takes_only_surplus(round, was, now)

  prove every reader, _ in round.readers {
    stage.pages_held(round, reader) <= pages_kept(round, was, now, reader)
  }

  prove every application, _ in round.applications {
    every reader, _ in round.readers {
      if was.holds(reader, application) and not stage.holds(reader, application) {
        is_decided(round, was, stage, Review { reader, application })
          and was.reader_count(application) > stage.reader_count(application)
      }
    }
  } by {
    full_means_surplus(was, stage, reader, application)
  }
}

// Whether neither a limit nor a surplus of readers could take this review away.
fn Deal.is_secure(self, round: Round, review: Review) -> Bool {
  round.readers.get(review.reader) is some(person)
    and person.limit is none
    and @reader_count(review.application) <= @required
}

// Returns the deal that follows `was`, keeping to the proposal as far as the rules allow. It seats
// those who have finished, then those whose reviews are `noted`, then the other holders unless it
// `may_move` them, then those who are proposed, and then anyone else.
pub fn settle(
  round: Round,
  was: Deal,
  noted: Set<Review>,
  may_move: Bool,
  proposal: [Review],
) -> Deal {
  claim if fails { has_surplus(round, was, was.required) }

  claim if succeeds {
    result.required == was.required and result.withdrawn == was.withdrawn
  }

  claim if succeeds { keeps_the_rules(round, was, result) }
  claim if succeeds { keeps_noted(round, was, noted, result) }
  claim if succeeds and not may_move { takes_only_surplus(round, was, result) }

  // In the users' terms: nobody holds an application that has a party they're connected to.
  claim if succeeds {
    every name, application in round.applications {
      every reader, person in round.readers {
        if result.holds(reader, name) {
          every connection in person.connections { not application.is_named_by(connection) }
        }
      }
    }
  }

  // Nor is anyone handed an application that leaves them with more pages than they said they'd
  // take.
  claim if succeeds {
    every name, _ in round.applications {
      every reader, person in round.readers {
        if result.holds(reader, name)
            and not was.holds(reader, name)
            and person.limit is some(limit) {
          result.pages_held(round, reader) <= limit
        }
      }
    }
  }

  // Where not all of these can stay, the proposal's come first.
  held = proposal.filter(review => was.holds(review.reader, review.application)) + was.reviews()

  // The secure ones needn't wait, and so a panel stays in the list's order, as its copies do.
  first =
    held.filter(review => noted.has(review) or (not may_move and was.is_secure(round, review)))

  var draft = Draft(round, was)
  draft.offer_each(round, was, first)
  spec with_notes = draft.deal
  if not may_move { draft.offer_each(round, was, held) }

  spec with_holders = draft.deal
  draft.offer_each(round, was, proposal)
  short = draft.deal.short_applications(round)
  draft.offer_each(round, was, all_pairings(round.readers.keys(), short))

  proof complete_draft(round, was, draft)
  proof notes_come_first(round, was, noted, with_notes, draft.deal)
  prove if not may_move { takes_only_surplus(round, was, draft.deal) } by {
    holders_come_next(round, was, with_holders, draft.deal)
  }

  draft.deal
}

fn all_pairings(readers: [Text], applications: [Text]) -> List<Review> {
  claim every application in applications {
    every reader in readers { result.has(Review { reader, application }) }
  }

  applications.flat_map(application => readers.map(reader => Review { reader, application }))
}

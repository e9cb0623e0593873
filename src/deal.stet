// Who reads what, and the rules that every deal keeps. The search for a balanced deal only makes
// a proposal. `settle` decides, and its claims hold whatever was proposed.
import ./round { Round }

pub type Required = Int where it >= 1
pub type Progress = unfinished | finished

// The readers of one application. As they're a Map's keys, nobody can be on a panel twice.
pub type Panel = Map<Text, Progress>

pub data Deal {
  required: Required = 3,  // readers for each application
  withdrawn: List<Text> = [],
  panels: Map<Text, Panel> = Map(),  // by application
}

pub data Review { reader: Text, application: Text }

// An application has more finished reviews than the number of readers that's now required.
pub data TooManyFinished { application: Text }

pub fn Deal.holds(self, reader: Str, application: Str) -> Bool {
  @panels.get(application) is some(panel) and panel.has(reader)
}

pub fn Deal.has_finished(self, reader: Str, application: Str) -> Bool {
  @panels.get(application) is some(panel) and panel.get(reader) == :finished
}

pub fn Deal.packet(self, reader: Str) -> List<Text> {
  @panels.keys().filter(application => @holds(reader, application))
}

fn Deal.reviews(self) -> List<Review> {
  var reviews = List<Review>()
  for application, panel in @panels {
    for reader, _ in panel { reviews.push(Review { reader, application }) }
  }

  reviews
}

pub fn Deal.finished_count(self, reader: Str) -> Int {
  @panels.count((_, panel) => panel.get(reader) == :finished)
}

pub fn Deal.reader_count(self, application: Str) -> Size {
  if @panels.get(application) is some(panel) { panel.size } else { 0 }
}

pub spec fn Deal.pages_held(self, round: Round, reader: Str) -> Int {
  round.applications.keys().sum(name => @pages_of(round, reader, name))
}

spec fn Deal.pages_of(self, round: Round, reader: Str, name: Str) -> Int {
  if @holds(reader, name) and round.applications.get(name) is some(listed) {
    listed.pages
  } else {
    0
  }
}

// The pages of the listed applications in this reader's packet, finished or not.
pub fn Deal.load(self, round: Round, reader: Str) -> Int {
  claim result == @pages_held(round, reader)

  round.applications.keys()
    .sum(name => if @holds(reader, name) { Int(round.applications[name].pages) } else { 0 })
}

pub fn Deal.loads(self, round: Round) -> Map<Text, Int> {
  claim every reader, _ in round.readers { result.get(reader) == @pages_held(round, reader) }

  Map.of(round.readers.keys(), reader => (reader, @load(round, reader)))
}

// Whether this reader is above their limit, and has a review that they haven't finished.
pub fn Deal.overloads(self, round: Round, reader: Str) -> Bool {
  not round.readers[reader].accepts(@load(round, reader))
    and @panels.any((_, panel) => panel.get(reader) == :unfinished)
}

// Whether this reader can be asked to review the application.
pub fn Deal.may_ask(self, round: Round, reader: Str, application: Str) -> Bool {
  round.allows(reader, application) and not @withdrawn.has(reader)
}

// A finished review stands even if its reader withdraws. Only a conflict voids it.
pub fn Deal.review_stands(self, round: Round, reader: Str, application: Str) -> Bool {
  @has_finished(reader, application) and round.allows(reader, application)
}

// The readers who hold a listed application with which they have a conflict.
pub fn Deal.barred_holders(self, round: Round) -> List<Text> {
  round.readers.keys().filter(reader => {
    @packet(reader).any(name => round.applications.has(name) and not round.allows(reader, name))
  })
}

pub fn Deal.mark(edit self, reader: Str, application: Str, progress: Progress) {
  require @holds(reader, application)
  claim @has_finished(reader, application) == (progress is :finished)
  claim every who: Text {
    every what: Text { @holds(who, what) == (old self).holds(who, what) }
  }

  claim every who: Text {
    every what: Text {
      if who != reader or what != application {
        @has_finished(who, what) == (old self).has_finished(who, what)
      }
    }
  }

  @panels[application][reader] = progress
}

pub fn Deal.short_applications(self, round: Round) -> List<Text> {
  claim every name, _ in round.applications {
    result.has(name) == (@reader_count(name) < @required)
  }

  round.applications.keys().filter(name => @reader_count(name) < @required)
}

spec fn is_free_of_conflicts(round: Round, deal: Deal) -> Bool {
  every application, panel in deal.panels {
    every reader, _ in panel { round.allows(reader, application) }
  }
}

// An application has the required number of readers, or has fewer and everyone who may read it
// and has room for it.
spec fn has_enough_readers(round: Round, deal: Deal) -> Bool {
  every name, application in round.applications {
    deal.reader_count(name) == deal.required
      or (deal.reader_count(name) < deal.required and every reader, person in round.readers {
        deal.holds(reader, name)
          or deal.withdrawn.has(reader)
          or person.has_conflict(application)
          or (person.limit is some(limit)
            and deal.pages_held(round, reader) + application.pages > limit)
      })
  }
}

// The finished reviews are the same as before, less any that a conflict voids. They're all that a
// withdrawn reader still holds.
spec fn has_same_finished_reviews(round: Round, was: Deal, now: Deal) -> Bool {
  every name, application in round.applications {
    every reader, person in round.readers {
      now.has_finished(reader, name)
          == (was.has_finished(reader, name) and not person.has_conflict(application))
        and if now.withdrawn.has(reader) and now.holds(reader, name) {
          was.has_finished(reader, name)
        }
    }
  }
}

// A reader who is above their limit holds only finished reviews.
spec fn keeps_limits(round: Round, deal: Deal) -> Bool {
  every reader, person in round.readers {
    if person.limit is some(limit) and deal.pages_held(round, reader) > limit {
      every _, panel in deal.panels { panel.get(reader) != :unfinished }
    }
  }
}

pub spec fn keeps_the_rules(round: Round, was: Deal, now: Deal) -> Bool {
  is_free_of_conflicts(round, now)
    and has_enough_readers(round, now)
    and has_same_finished_reviews(round, was, now)
    and keeps_limits(round, now)
}

pub spec fn has_surplus(round: Round, deal: Deal, required: Int) -> Bool {
  any name, _ in round.applications { deal.reader_count(name) > required }
}

// Whether this reader held the application and may still be asked to read it, but no longer has it.
spec fn is_taken_away(round: Round, was: Deal, now: Deal, reader: Str, application: Str) -> Bool {
  was.holds(reader, application)
    and now.may_ask(round, reader, application)
    and not now.holds(reader, application)
}

// The pages of the reviews that stay with this reader.
spec fn pages_kept(round: Round, was: Deal, now: Deal, reader: Text) -> Int {
  round.applications.keys().sum(name => {
    if was.holds(reader, name) { now.pages_of(round, reader, name) } else { 0 }
  })
}

// The pages of those among them that are finished or have notes.
spec fn pages_begun(round: Round, was: Deal, started: Set<Review>, now: Deal, reader: Text) -> Int {
  round.applications.keys().sum(name => {
    if has_begun(was, started, reader, name) { now.pages_of(round, reader, name) } else { 0 }
  })
}

spec fn has_begun(deal: Deal, started: Set<Review>, reader: Text, application: Text) -> Bool {
  deal.holds(reader, application)
    and (started.has(Review { reader, application }) or deal.has_finished(reader, application))
}

// Nobody loses an application, unless it had more readers than are now required, or doesn't fit
// beside those that they keep.
pub spec fn takes_only_surplus(round: Round, was: Deal, now: Deal) -> Bool {
  every application, _ in round.applications {
    every reader, _ in round.readers {
      if is_taken_away(round, was, now, reader, application) {
        was.reader_count(application) > now.required
          or not round.fits_beside(pages_kept(round, was, now, reader), reader, application)
      }
    }
  }
}

// A review with notes stays, unless it doesn't fit beside the finished ones and those with notes
// that stay. It may also go if its application had more readers than are now required, and all who
// still have it have notes too, or have finished.
pub spec fn keeps_started(round: Round, was: Deal, started: Set<Review>, now: Deal) -> Bool {
  every application, _ in round.applications {
    every reader, _ in round.readers {
      if started.has(Review { reader, application })
          and is_taken_away(round, was, now, reader, application)
          and round.fits_beside(
            pages_begun(round, was, started, now, reader),
            reader,
            application,
          ) {
        was.reader_count(application) > now.required and every other, _ in round.readers {
          if now.holds(other, application) { has_begun(was, started, other, application) }
        }
      }
    }
  }
}

spec fn seats_only_the_eligible(round: Round, was: Deal, application: Str, panel: Panel) -> Bool {
  every reader, progress in panel {
    if progress is :finished {
      was.review_stands(round, reader, application)
    } else {
      was.may_ask(round, reader, application)
    }
  }
}

spec fn keeps_finished(round: Round, was: Deal, application: Str, panel: Panel) -> Bool {
  every reader, _ in round.readers {
    if was.review_stands(round, reader, application) { panel.get(reader) == :finished }
  }
}

fn finished_panel(round: Round, was: Deal, application: Str) -> Panel {
  claim seats_only_the_eligible(round, was, application, result)
  claim keeps_finished(round, was, application, result)
  claim every reader, _ in result { was.has_finished(reader, application) }

  var panel: Panel = Map()
  for reader, _ in round.readers {
    invariant every seen, _ in round.readers {
      if not _rest.has(seen) and was.review_stands(round, seen, application) {
        panel.get(seen) == :finished
      }
    }

    if was.review_stands(round, reader, application) { panel[reader] = :finished }
  }

  panel
}

// A panel of an application's earlier readers is no larger than theirs, and smaller if it lacks
// one.
proof fn count_earlier_readers(was: Deal, application: Str, panel: Panel) {
  require every reader, _ in panel { was.holds(reader, application) }
  claim panel.size <= was.reader_count(application)
  claim every reader: Text {
    if was.holds(reader, application) and not panel.has(reader) {
      panel.size < was.reader_count(application)
    }
  }

  if was.panels.get(application) is some(earlier) {
    pigeonhole(panel.keys(), reader => reader, earlier.keys())
  }
}

// The next deal while its seats are being filled, with each reader's pages so far.
data Draft { deal: Deal, loads: Map<Text, Int> }

// Starts with just the finished reviews, whatever the limits.
fn Draft.new(round: Round, was: Deal) -> Draft {
  var panels = Map<Text, Panel>()
  for application, _ in round.applications {
    finished = finished_panel(round, was, application)
    proof count_earlier_readers(was, application, finished)
    if finished.size > was.required { fail TooManyFinished { application } }

    panels[application] = finished
  }

  deal = Deal { required: was.required, withdrawn: was.withdrawn, panels }
  Draft { deal, loads: deal.loads(round) }
}

// Seats the reader if the application needs them, and they may be asked and have room.
fn Draft.offer(edit self, round: Round, was: Deal, review: Review) {
  Review { reader, application } = review
  if @deal.reader_count(application) < was.required
      and not @deal.holds(reader, application)
      and was.may_ask(round, reader, application)
      and round.has_room(@loads[reader], reader, application) {
    @deal.panels[application][reader] = :unfinished
    @loads[reader] += round.applications[application].pages
  }
}

fn Draft.offer_each(edit self, round: Round, was: Deal, reviews: [Review]) {
  for review in reviews { @offer(round, was, review) }
}

// Whether neither a limit nor a surplus of readers could take this review away.
fn Deal.is_secure(self, round: Round, review: Review) -> Bool {
  round.readers.get(review.reader) is some(person)
    and person.limit is none
    and @reader_count(review.application) <= @required
}

// Returns the deal that follows `was`, keeping to the proposal as far as the rules allow. It seats
// those who have finished, then those who have `started`, then the other holders unless it
// `may_move` them, then those who are proposed, and then anyone else.
pub fn settle(
  round: Round,
  was: Deal,
  started: Set<Review>,
  may_move: Bool,
  proposal: [Review],
) -> Deal {
  claim if fails { has_surplus(round, was, was.required) }

  claim if succeeds {
    result.required == was.required and result.withdrawn == was.withdrawn
  }

  claim if succeeds { keeps_the_rules(round, was, result) }
  claim if succeeds { keeps_started(round, was, started, result) }
  claim if succeeds and not may_move { takes_only_surplus(round, was, result) }

  // In the users' terms: nobody holds an application that has a party they're connected to.
  claim if succeeds {
    every name, application in round.applications {
      every reader, person in round.readers {
        if result.holds(reader, name) {
          every connection in person.connections { not application.is_named_by(connection) }
        }
      }
    }
  }

  // Where not all of these can stay, the proposal's come first.
  held = proposal.filter(review => was.holds(review.reader, review.application)) + was.reviews()

  // The secure ones needn't wait, and so a panel stays in the list's order, as its copies do.
  first =
    held.filter(review => started.has(review) or (not may_move and was.is_secure(round, review)))

  var draft = Draft(round, was)
  draft.offer_each(round, was, first)
  if not may_move { draft.offer_each(round, was, held) }

  draft.offer_each(round, was, proposal)
  draft.offer_each(
    round,
    was,
    all_pairings(round.readers.keys(), draft.deal.short_applications(round)),
  )
  draft.deal
}

fn all_pairings(readers: [Text], applications: [Text]) -> List<Review> {
  applications.flat_map(application => readers.map(reader => Review { reader, application }))
}

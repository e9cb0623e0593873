// Who reads what, and the rules that every deal keeps. The search for a balanced deal only makes
// a proposal. `settle` decides, and its claims hold whatever was proposed.
import ./round { Round }

pub type Required = Int where it >= 1
pub type Progress = unfinished | finished

// The readers of one application. As they're a Map's keys, nobody can be on a panel twice.
pub type Panel = Map<Text, Progress>

pub data Deal {
  required: Required = 3,  // readers for each application
  withdrawn: List<Text> = [],
  panels: Map<Text, Panel> = Map(),  // by application
}

pub data Review { reader: Text, application: Text }

// The readers that a search would like for each application.
pub type Proposal = Map<Text, List<Text>>

// An application has more finished reviews than the number of readers that's now required.
pub data TooManyFinished { application: Text }

pub fn Deal.holds(self, reader: Str, application: Str) -> Bool {
  @panels.get(application) is some(panel) and panel.has(reader)
}

pub fn Deal.has_finished(self, reader: Str, application: Str) -> Bool {
  @panels.get(application) is some(panel) and panel.get(reader) == :finished
}

pub fn Deal.packet(self, reader: Str) -> List<Text> {
  @panels.keys().filter(application => @holds(reader, application))
}

pub fn Deal.finished_count(self, reader: Str) -> Int {
  @panels.count((_, panel) => panel.get(reader) == :finished)
}

pub fn Deal.reader_count(self, application: Str) -> Size {
  if @panels.get(application) is some(panel) { panel.size } else { 0 }
}

pub spec fn Deal.pages_held(self, round: Round, reader: Str) -> Int {
  round.applications.keys().sum(name => @pages_of(round, reader, name))
}

spec fn Deal.pages_of(self, round: Round, reader: Str, name: Str) -> Int {
  if @holds(reader, name) and round.applications.get(name) is some(listed) {
    listed.pages
  } else {
    0
  }
}

// The pages of the listed applications in this reader's packet, finished or not.
pub fn Deal.load(self, round: Round, reader: Str) -> Int {
  claim result == @pages_held(round, reader)

  round.applications.keys()
    .sum(name => if @holds(reader, name) { Int(round.applications[name].pages) } else { 0 })
}

// Whether this reader is above their limit, and has a review that they haven't finished.
pub fn Deal.overloads(self, round: Round, reader: Str) -> Bool {
  not round.readers[reader].accepts(@load(round, reader))
    and @panels.any((_, panel) => panel.get(reader) == :unfinished)
}

// Whether this reader can be asked to review the application.
pub fn Deal.may_ask(self, round: Round, reader: Str, application: Str) -> Bool {
  round.allows(reader, application) and not @withdrawn.has(reader)
}

// A finished review stands even if its reader withdraws. Only a conflict voids it.
pub fn Deal.review_stands(self, round: Round, reader: Str, application: Str) -> Bool {
  @has_finished(reader, application) and round.allows(reader, application)
}

// The readers who hold a listed application with which they have a conflict.
pub fn Deal.barred_holders(self, round: Round) -> List<Text> {
  round.readers.keys().filter(reader => {
    @packet(reader).any(name => round.applications.has(name) and not round.allows(reader, name))
  })
}

pub fn Deal.mark(edit self, reader: Str, application: Str, progress: Progress) {
  require @holds(reader, application)
  claim @has_finished(reader, application) == (progress is :finished)
  claim every who: Text {
    every what: Text { @holds(who, what) == (old self).holds(who, what) }
  }

  claim every who: Text {
    every what: Text {
      if who != reader or what != application {
        @has_finished(who, what) == (old self).has_finished(who, what)
      }
    }
  }

  @panels[application][reader] = progress
}

pub fn Deal.short_applications(self, round: Round) -> List<Text> {
  claim every name, _ in round.applications {
    result.has(name) == (@reader_count(name) < @required)
  }

  round.applications.keys().filter(name => @reader_count(name) < @required)
}

spec fn is_free_of_conflicts(round: Round, deal: Deal) -> Bool {
  every application, panel in deal.panels {
    every reader, _ in panel { round.allows(reader, application) }
  }
}

// An application has the required number of readers, or has fewer and everyone who may read it.
spec fn has_enough_readers(round: Round, deal: Deal) -> Bool {
  every name, application in round.applications {
    deal.reader_count(name) == deal.required
      or (deal.reader_count(name) < deal.required and every reader, person in round.readers {
        deal.holds(reader, name) or deal.withdrawn.has(reader) or person.has_conflict(application)
      })
  }
}

// The finished reviews are the same as before, less any that a conflict voids. They're all that a
// withdrawn reader still holds.
spec fn has_same_finished_reviews(round: Round, was: Deal, now: Deal) -> Bool {
  every name, application in round.applications {
    every reader, person in round.readers {
      now.has_finished(reader, name)
          == (was.has_finished(reader, name) and not person.has_conflict(application))
        and if now.withdrawn.has(reader) and now.holds(reader, name) {
          was.has_finished(reader, name)
        }
    }
  }
}

pub spec fn keeps_the_rules(round: Round, was: Deal, now: Deal) -> Bool {
  is_free_of_conflicts(round, now)
    and has_enough_readers(round, now)
    and has_same_finished_reviews(round, was, now)
}

pub spec fn has_surplus(round: Round, deal: Deal, required: Int) -> Bool {
  any name, _ in round.applications { deal.reader_count(name) > required }
}

spec fn seats_only_the_eligible(round: Round, was: Deal, application: Str, panel: Panel) -> Bool {
  every reader, progress in panel {
    if progress is :finished {
      was.review_stands(round, reader, application)
    } else {
      was.may_ask(round, reader, application)
    }
  }
}

spec fn keeps_finished(round: Round, was: Deal, application: Str, panel: Panel) -> Bool {
  every reader, _ in round.readers {
    if was.review_stands(round, reader, application) { panel.get(reader) == :finished }
  }
}

spec fn is_fair_panel(round: Round, was: Deal, application: Str, panel: Panel) -> Bool {
  panel.size <= was.required
    and seats_only_the_eligible(round, was, application, panel)
    and keeps_finished(round, was, application, panel)
    and every reader, _ in round.readers {
      panel.size == was.required or panel.has(reader) or not was.may_ask(round, reader, application)
    }
}

// Only a lack of room unseats a pinned reader. Those who are left are then pinned or finished.
spec fn keeps_pinned(
  round: Round,
  was: Deal,
  pinned: Set<Review>,
  application: Text,
  panel: Panel,
) -> Bool {
  every reader, _ in round.readers {
    if was.is_pinned(pinned, reader, application)
        and was.may_ask(round, reader, application)
        and not panel.has(reader) {
      was.reader_count(application) > was.required and every other, _ in panel {
        was.is_pinned(pinned, other, application) or was.has_finished(other, application)
      }
    }
  }
}

fn Deal.is_pinned(self, pinned: Set<Review>, reader: Str, application: Str) -> Bool {
  @holds(reader, application) and pinned.has(Review { reader, application })
}

fn finished_panel(round: Round, was: Deal, application: Str) -> Panel {
  claim seats_only_the_eligible(round, was, application, result)
  claim keeps_finished(round, was, application, result)
  claim every reader, _ in result { was.has_finished(reader, application) }

  var panel: Panel = Map()
  for reader, _ in round.readers {
    invariant every seen, _ in round.readers {
      if not _rest.has(seen) and was.review_stands(round, seen, application) {
        panel.get(seen) == :finished
      }
    }

    if was.review_stands(round, reader, application) { panel[reader] = :finished }
  }

  panel
}

// Seats each candidate who may be asked, for as long as there's room.
fn fill_panel(
  round: Round,
  was: Deal,
  application: Str,
  seated: Panel,
  candidates: [Text],
) -> Panel {
  proved require seated.size <= was.required
  proved require seats_only_the_eligible(round, was, application, seated)
  proved require keeps_finished(round, was, application, seated)
  claim result.size <= was.required
  claim seats_only_the_eligible(round, was, application, result)
  claim keeps_finished(round, was, application, result)
  claim if seated.size == was.required { identical(result, seated) }
  claim every reader, _ in seated { result.has(reader) }
  claim every reader, _ in result { seated.has(reader) or candidates.has(reader) }
  claim every asked in candidates {
    result.size == was.required or result.has(asked) or not was.may_ask(round, asked, application)
  }

  var panel = copy seated
  for reader in candidates {
    has_room = panel.size < was.required and not panel.has(reader)
    if has_room and was.may_ask(round, reader, application) { panel[reader] = :unfinished }
  }

  panel
}

// A panel of an application's earlier readers is no larger than theirs, and smaller if it lacks
// one.
proof fn count_earlier_readers(was: Deal, application: Str, panel: Panel) {
  require every reader, _ in panel { was.holds(reader, application) }
  claim panel.size <= was.reader_count(application)
  claim every reader: Text {
    if was.holds(reader, application) and not panel.has(reader) {
      panel.size < was.reader_count(application)
    }
  }

  if was.panels.get(application) is some(earlier) {
    pigeonhole(panel.keys(), reader => reader, earlier.keys())
  }
}

// Seats those who have finished, then those who are pinned, then those who are proposed, and then
// anyone else.
fn settle_panel(
  round: Round,
  was: Deal,
  pinned: Set<Review>,
  application: Text,
  proposed: [Text],
) -> Panel {
  claim if succeeds { is_fair_panel(round, was, application, result) }
  claim if succeeds { keeps_pinned(round, was, pinned, application, result) }
  claim if fails { was.reader_count(application) > was.required }

  finished = finished_panel(round, was, application)
  proof count_earlier_readers(was, application, finished)
  if finished.size > was.required { fail TooManyFinished { application } }

  readers = round.readers.keys()
  staying = readers.filter(reader => was.is_pinned(pinned, reader, application))
  kept = fill_panel(round, was, application, finished, staying)
  proof count_earlier_readers(was, application, kept)
  fill_panel(round, was, application, kept, proposed + readers)
}

// Returns the deal that follows `was`, keeping to the proposal as far as the rules allow. The
// proposal can't move the reviews in `pinned`.
pub fn settle(round: Round, was: Deal, pinned: Set<Review>, proposal: Proposal) -> Deal {
  claim if fails { has_surplus(round, was, was.required) }

  claim if succeeds {
    result.required == was.required and result.withdrawn == was.withdrawn
  }

  claim if succeeds { keeps_the_rules(round, was, result) }

  // In the users' terms: nobody holds an application that has a party they're connected to.
  claim if succeeds {
    every name, application in round.applications {
      every reader, person in round.readers {
        if result.holds(reader, name) {
          every connection in person.connections { not application.is_named_by(connection) }
        }
      }
    }
  }

  claim if succeeds {
    every application, _ in round.applications {
      result.panels.get(application) is some(panel)
        and keeps_pinned(round, was, pinned, application, panel)
    }
  }

  var panels = Map<Text, Panel>()
  for name, _ in round.applications {
    invariant every settled, panel in panels { is_fair_panel(round, was, settled, panel) }
    invariant every settled, panel in panels { keeps_pinned(round, was, pinned, settled, panel) }

    panels[name] = settle_panel(round, was, pinned, name, proposal.get(name) else [])
  }

  Deal { required: was.required, withdrawn: was.withdrawn, panels }
}

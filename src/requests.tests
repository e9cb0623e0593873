// Plays out generated rounds, and checks each plan against the rules as the spec words them.
import ./change { Change }
import ./deal { Progress, TooManyFinished }
import ./entries
import ./refusal { Refusal }
import ./report
import ./round { Application, Limit, Pages, Reader }

type ReaderNumber = Int where 0 <= it < 5
type ApplicationNumber = Int where 0 <= it < 8
type Subject = Int where 0 <= it < 3
type FewReaders = Int where 1 <= it <= 4
type FewPages = Int where 0 <= it <= 80

// Drawn pages are seldom close to a drawn limit, so `shorten` and `tighten` keep to a small range.
type Event =
  | submit(ApplicationNumber, Pages, Subject)
  | shorten(ApplicationNumber, FewPages)
  | set_limit(ReaderNumber, Limit?)
  | tighten(ReaderNumber, FewPages)
  | retract(ApplicationNumber)
  | declare(ReaderNumber, ApplicationNumber)
  | write_notes(ReaderNumber, ApplicationNumber)
  | finish(ReaderNumber, ApplicationNumber)
  | reopen(ReaderNumber, ApplicationNumber)
  | rejoin(ReaderNumber)
  | withdraw(ReaderNumber, Slack)
  | deal(FewReaders?, Slack)
  | rebalance
  | move(ApplicationNumber, ReaderNumber, ReaderNumber)

data World { round: Round, deal: Deal = Deal {}, noted: Set<Review> = Set() }

fn World.new() -> World {
  var world = World { round: Round { applications: Map(), readers: Map() } }
  for number in 0..5 {
    world.round.readers["r{number}"] = Reader { subjects: ["{number % 3}"] }
  }

  for number in 0..6 { world.play(:submit(number, 5 + 7 * number, number % 3)) }
  world.play(:deal(2, 10))
  world
}

fn World.play(edit self, event: Event) {
  match event {
    :submit(a, pages, subject) => @round.applications["a{a}"] = Application {
      pages,
      subjects: ["{subject}"],
      parties: [["a{a}"]],
    }
    :shorten(a, pages) => @play(:submit(a, 1 + pages / 2, a % 3))
    :set_limit(r, limit) => @round.readers["r{r}"].limit = limit
    :tighten(r, pages) => @play(:set_limit(r, pages))
    :retract(a) => _ = @round.applications.swap_remove("a{a}")
    :declare(r, a) => @round.readers["r{r}"].connections.push("a{a}")
    :write_notes(r, a) => _ = @noted.add(Review { reader: "r{r}", application: "a{a}" })
    :finish(r, a) => @record("r{r}", "a{a}", :finished)
    :reopen(r, a) => @record("r{r}", "a{a}", :unfinished)
    :rejoin(r) => {
      _ = entries.record(@round, edit @deal, :rejoin("R{r}"))
      expect not @deal.withdrawn.has("r{r}")
    }
    :withdraw(r, slack) => {
      @carry_out(:withdraw(["r{r}"], slack))
      expect @deal.withdrawn.has("r{r}")
    }
    :deal(some(required), slack) => @carry_out(:deal(required, slack))
    :deal(none, slack) => @carry_out(:deal(none, slack))
    :rebalance => @carry_out(:rebalance)
    :move(a, from, to) => @move("a{a}", "r{from}", "r{to}")
  }
}

fn World.record(edit self, reader: Str, application: Str, progress: Progress) {
  is_valid = @deal.holds(reader, application)
    and (progress is :unfinished or @round.allows(reader, application))
  _ = entries.record(@round, edit @deal, :mark(reader, [application], progress)) catch _ {
    expect not is_valid
    return
  }

  expect is_valid and @deal.panels[application][reader] == progress
}

fn World.carry_out(edit self, request: Request) {
  now = plan_request(@round, @deal, @noted, request) catch TooManyFinished(e) {
    finished = @deal.panels[e.application].count((_, progress) => progress is :finished)
    expect request is :deal(some(required), _) and required < finished
    return
  }

  expect now.required == if request is :deal(some(required), _) { required } else { @deal.required }
  leavers: List<Text> = if request is :withdraw(readers, _) { readers } else { [] }
  expect Set.of(now.withdrawn) == Set.of(@deal.withdrawn + leavers)
  for application, _ in @round.applications { @check_panel(now, application, request) }
  for reader, _ in @round.readers {
    held = now.packet(reader)
    expect @is_within_limit(reader, held) or held.all(name => now.has_finished(reader, name))
  }

  if now.required >= @deal.required { @check_reasons(request, now) }

  // A command is run again after a crash, and then has to arrive at the same deal.
  expect plan_request(@round, now, @noted, request) == now
  @deal = now
}

// Whether a plain deal would leave every packet as it is.
fn World.is_settled(self, deal: Deal) -> Bool {
  next = plan_request(@round, deal, @noted, :deal(none, 10))
  @round.readers.all((reader, _) => Set.of(next.packet(reader)) == Set.of(deal.packet(reader)))
}

fn World.with_move(self, application: Text, from: Text, to: Text) -> Deal {
  var now = @deal
  now.panels[application].swap_remove(from)
  now.panels[application][to] = :unfinished
  now
}

// The deal with just this review moved, or none if it can't be.
fn World.after_move(self, application: Text, from: Text, to: Text) -> Deal? {
  if not @deal.holds(from, application) or @deal.holds(to, application) { return none }

  is_barred = @round.readers[from].connections.has(application)
  if @deal.has_finished(from, application) and not is_barred { return none }

  now = @with_move(application, from, to)
  if @is_settled(now) { now } else { none }
}

fn World.move(edit self, application: Text, from: Text, to: Text) {
  expected = @after_move(application, from, to)
  now = plan_request(@round, @deal, @noted, :move(application, from, to)) catch Refusal(e) {
    expect expected is none
    if e.message.contains("short of readers") {
      @check_advice(e.message, from, @with_move(application, from, to))
    }

    return
  }

  expect now == expected
  @deal = now
}

fn World.could_take(self, deal: Deal, reader: Text, application: Text) -> Bool {
  deal.may_ask(@round, reader, application)
    and not deal.holds(reader, application)
    and @is_within_limit(reader, deal.packet(reader) + [application])
}

// A deal is only advised for a seat that one reader could fill with the move or without it.
fn World.check_advice(self, message: Str, from: Str, moved: Deal) {
  short = @round.applications.keys().first_where(name => message.contains(name))
    else panic("it names the application")
  can_be_filled = @round.readers.any((reader, _) => {
    @could_take(@deal, reader, short) and @could_take(moved, reader, short)
  })

  expect message.ends_with("Run `deal --apply` first") == can_be_filled
  expect can_be_filled or message.ends_with("If {from} shouldn't take it, lower their limit first")
}

fn World.is_within_limit(self, reader: Str, applications: [Text]) -> Bool {
  limit = @round.readers[reader].limit else return true
  applications.sum(name => @round.applications[name].pages) <= limit
}

fn World.has_notes(self, reader: Str, application: Str) -> Bool {
  @noted.has(Review { reader, application })
}

// Whether the review fits beside those that stay. One with notes only has to fit beside the
// finished ones and the others with notes.
fn World.could_stay(self, now: Deal, reader: Str, application: Text) -> Bool {
  var staying = now.packet(reader).filter(name => @deal.holds(reader, name))
  if @has_notes(reader, application) {
    staying.retain(name => @has_notes(reader, name) or now.has_finished(reader, name))
  }

  @is_within_limit(reader, staying + [application])
}

// The plan blames a limit for just the reviews that had no other reason to leave, and didn't fit.
fn World.check_reasons(self, request: Request, now: Deal) {
  change = Change { request, was: @deal, noted: @noted, now }
  printed = report.changes(@round, change).lines().map(line => line.words().list().join(" "))
  for reader, _ in @round.readers {
    for name in @deal.packet(reader).filter(name => not now.holds(reader, name)) {
      line =
        printed.first_where(line => line.starts_with("{reader} - {name}")) else panic("unlisted")
      expect line.ends_with("over limit")
        == (now.may_ask(@round, reader, name) and not @could_stay(now, reader, name))
    }
  }
}

fn World.check_panel(self, now: Deal, application: Text, request: Request) {
  var available = 0
  for reader, person in @round.readers {
    had_finished = @deal.has_finished(reader, application)
    has_left = now.withdrawn.has(reader) and not had_finished
    if person.connections.has(application) or has_left {
      expect not now.holds(reader, application)
      continue
    }

    has_room = @is_within_limit(reader, now.packet(reader) + [application])
    if has_room or now.holds(reader, application) { available += 1 }
    expect now.has_finished(reader, application) == had_finished
    may_lose = now.required < @deal.required
      or (request is :rebalance and not @has_notes(reader, application))
      or not @could_stay(now, reader, application)
    if @deal.holds(reader, application) and not may_lose { expect now.holds(reader, application) }
  }

  expect now.panels[application].size == min(available, now.required)
  expect report.shortages(@round, now).contains(application) == (available < now.required)
}

test "every plan keeps the rules, whatever has happened in the round" (events: List<Event>) {
  var world = World()
  for event in events { world.play(event) }
  world.play(:rebalance)
}

test "every plan keeps the rules, when everyone starts with a limit" (
  limits: [FewPages; 5],
  events: List<Event>,
) {
  var world = World()
  for reader, pages in limits { world.play(:tighten(reader, pages)) }
  for event in events { world.play(event) }
  world.play(:deal(none, 10))
  world.play(:rebalance)
}

// Few drawn moves can be made, so this tries them all.
fn World.try_every_move(self) {
  for application, panel in @deal.panels {
    for from, _ in panel {
      for to, _ in @round.readers {
        var trial = copy self
        trial.move(application, from, to)
      }
    }
  }
}

test "a move is made just when nothing else would have to change hands" (
  limits: [FewPages?; 5],
  events: List<Event>,
) {
  var world = World()
  for reader, pages in limits { world.play(:set_limit(reader, pages)) }
  world.play(:deal(none, 10))
  for event in events { world.play(event) }
  world.try_every_move()
}

test "when room is scarce and one limit is raised, each move is made or gets the right advice" (
  limits: [FewPages; 5],
  reader: ReaderNumber,
  more: FewPages,
) {
  var world = World()
  for number, pages in limits { world.play(:tighten(number, pages / 2)) }
  world.play(:deal(none, 10))
  world.play(:tighten(reader, limits[reader] / 2 + more / 2))
  world.try_every_move()
}

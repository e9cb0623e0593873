import random

fn no_limits(readers: Size) -> List<Limit?> { List.filled(readers, none) }

fn handed_out(stacks: List<Stack>, readers: Size) -> Board {
  var board = Board(stacks, no_limits(readers))
  board.hand_out()
  board
}

// Eighty applications of 5 to 60 pages in six subjects, and twelve readers who each know two.
fn foundation_stacks(seed: u64) -> List<Stack> {
  var rng = random.new(seed), stacks = List<Stack>()
  for _ in 0..80 {
    subject = rng.below(6)
    var fits = List<Fit>()
    for reader in 0..12 {
      knows = subject == reader % 6 or subject == (reader + 1 + reader / 6) % 6
      fits.push(if rng.below(20) == 0 { :barred } else if knows { :expert } else { :generalist })
    }

    stacks.push(Stack { pages: 5 + rng.below(56), copies: 3, fits })
  }

  stacks
}

test "pages are evened out, and not the number of applications" {
  lengths: List<Pages> = [30, 30, 20, 20, 20]
  stacks = lengths.map(pages => Stack { pages, copies: 1, fits: [:generalist, :generalist] })
  expect handed_out(stacks, 2).loads == [60, 60]
}

test "between equal loads, an application goes to whoever knows its subject" {
  first = Stack { pages: 10, copies: 1, fits: [:generalist, :expert] }
  second = Stack { pages: 10, copies: 1, fits: [:expert, :generalist] }
  expect handed_out([first, second], 2).stacks.flat_map(stack => stack.readers) == [1, 0]
}

test "the only expert isn't given everything" {
  stacks = List.filled(10, Stack { pages: 10, copies: 1, fits: [:expert, :generalist] })
  expect handed_out(stacks, 2).loads == [50, 50]
}

test "a barred reader gets nothing, even if a copy is left over" {
  stack = Stack { pages: 10, copies: 2, fits: [:barred, :generalist] }
  expect handed_out([stack], 2).loads == [0, 10]
}

test "an empty board is fine" { expect handed_out([], each(0, 2)).loads.sum() == 0 }

test "at a foundation's size, loads are within 3% and most copies go to experts" {
  board = handed_out(foundation_stacks(u64(each(0..10))), 12)
  average = board.loads.sum() / 12
  matches = board.stacks.sum(stack => stack.readers.count(reader => stack.fits[reader] is :expert))
  expect board.stacks.all(stack => Set.of(stack.readers).size == 3)
  expect board.loads.all(load => (load - average).abs() * 100 <= 3 * average)
  expect board.stacks.all(stack => stack.readers.any(reader => stack.fits[reader] is :expert))
  expect matches >= 200
}

fn without_last_reader(stacks: [Stack]) -> List<Stack> {
  stacks.map(stack => {
    kept = stack.readers.filter(reader => reader != 11)
    Stack { ..stack, holders: kept, pinned: kept, readers: kept }
  })
}

// A full deal, from which the last reader has withdrawn.
fn after_withdrawal(seed: u64) -> Board {
  Board(without_last_reader(handed_out(foundation_stacks(seed), 12).stacks), no_limits(11))
}

test "a repair spares more packets as the slack grows, and stays within it" {
  (slack, most_packets) = each((10, 6), (25, 4), (100, 3))
  start = after_withdrawal(u64(each(0..5)))
  everyone = List.filled_by(11, reader => reader)
  var board = copy start
  board.hand_out_sparing(everyone, slack)
  expect board.stacks.all(stack => Set.of(stack.readers).size == 3)
  expect board.count_changed(start, everyone) <= most_packets
  expect board.loads.all(load => load * 11 * 100 <= board.loads.sum() * (100 + slack))
}

test "sparing packets never leaves a copy over, even with no slack" {
  var board =
    Board([Stack { pages: 10, copies: 2, fits: [:expert, :generalist, :barred] }], no_limits(3))
  board.hand_out_sparing([0, 1, 2], 0)
  expect board.loads == [10, 10, 0]
}

test "a rebalance catches a newcomer up with few transfers, and a second one does nothing" {
  stacks = after_withdrawal(u64(each(0..5))).stacks
  dealt = handed_out(stacks, 11).stacks
    .map(stack => Stack { ..stack, holders: stack.readers, pinned: [] })
  var board = Board(dealt, no_limits(12))
  board.rebalance()
  transfers =
    board.stacks.sum(stack => stack.readers.count(reader => not stack.holders.has(reader)))
  average = board.loads.sum() / 12
  newcomers_stacks = board.stacks.filter(stack => stack.readers.has(11))
  expect 3 * newcomers_stacks.count(stack => stack.fits[11] is :expert) >= 2 * newcomers_stacks.size
  expect transfers <= 20
  expect board.loads.all(load => (load - average).abs() <= 35)

  var again =
    Board(board.stacks.map(stack => Stack { ..stack, holders: stack.readers }), no_limits(12))
  again.rebalance()
  expect again.stacks.all(stack => stack.readers == stack.holders)
}

// The first three readers are limited to half of an even share.
fn half_load_limits(stacks: [Stack]) -> List<Limit?> {
  var limits = no_limits(12)
  for reader in 0..3 {
    limits[reader] = Limit(3 * stacks.sum(stack => stack.pages) / 24)
  }

  limits
}

fn Board.is_within_limits(self) -> Bool {
  every reader, limit in @limits {
    if limit is some(most) { @loads[reader] <= most }
  }
}

test "with three readers on half a load, the rest are within 3%, and a repair spares some" {
  stacks = foundation_stacks(u64(each(0..10)))
  var dealt = Board(stacks, half_load_limits(stacks))
  dealt.hand_out()
  average = dealt.loads[3..].sum() / 9
  expect dealt.is_within_limits() and dealt.stacks.all(stack => Set.of(stack.readers).size == 3)
  expect dealt.loads[3..].all(load => (load - average).abs() * 100 <= 3 * average)
  expect dealt.loads[..3].all(load => load * 100 >= 97 * (dealt.limits[0] else 0))

  start = Board(without_last_reader(dealt.stacks), copy dealt.limits[..11])
  var board = copy start
  board.hand_out_sparing(start.all_readers(), 10)
  expect board.is_within_limits() and board.stacks.all(stack => Set.of(stack.readers).size == 3)
  expect board.count_changed(start, start.all_readers()[3..]) <= 6
  expect board.loads.all(load => load * 8 * 100 <= board.loads[3..].sum() * 110)
}

fn counted_loads(take loads: List<Int>, limits: List<Limit?>) -> List<Int> {
  Board { stacks: [], loads, limits, is_open: [] }.loads_in_average()
}

test "the average leaves out just the readers whose limits hold them below it" {
  expect counted_loads([10, 50, 60], [10, none, none]) == [50, 60]
  expect counted_loads([0, 45, 60, 60], [0, 45, none, none]) == [60, 60]
  expect counted_loads([10, 50, 60], [40, none, 1000]) == [10, 50, 60]
  expect counted_loads([90, 50, 60], [0, none, none]) == [90, 50, 60]
  expect counted_loads([0, 0], [0, 0]) == [0, 0]
}

// A stack that the first of two readers holds.
fn held(pages: Pages) -> Stack {
  Stack { pages, copies: 1, fits: [:generalist, :generalist], holders: [0], readers: [0] }
}

fn pages_taken_back(stacks: List<Stack>, limits: List<Limit?>) -> List<Int> {
  var board = Board(stacks, limits)
  board.take_back_excess()
  board.stacks.filter(stack => stack.readers.is_empty()).map(stack => Int(stack.pages))
}

test "a limit takes back few reviews, and no more pages than it has to" {
  stacks: List<Stack> = [held(5), held(6), held(20), held(30)]
  expect pages_taken_back(stacks, [61, none]).is_empty()
  expect pages_taken_back(stacks, [50, none]) == [20]
  expect pages_taken_back(stacks, [25, none]) == [6, 30]
}

test "a limit takes back what someone else may read and has room for" {
  only_theirs = Stack { ..held(10), fits: [:generalist, :barred] }
  expect pages_taken_back([only_theirs, held(20)], [20, none]) == [20]
  expect pages_taken_back([held(5), held(6), held(20)], [20, 11]) == [5, 6]
}

test "a review without notes comes back if it fits once one with notes has gone" {
  expect pages_taken_back([held(10), Stack { ..held(30), pinned: [0] }], [20, none]) == [30]
}

// The longest reviews go first, and the slack has room for only one or two in each packet.
test "a repair after a lowered limit adds to no more packets than one after a withdrawal" {
  (percent, most_packets) = each((90, 2), (50, 6), (0, 6))
  dealt = handed_out(foundation_stacks(u64(each(0..5))), 12)
  var limits = no_limits(12)
  limits[11] = Limit(dealt.loads[11] * percent / 100)
  var start = Board(dealt.stacks.map(stack => Stack { ..stack, holders: stack.readers }), limits)
  start.take_back_excess()
  others = start.all_readers()[..11]
  var board = copy start
  board.hand_out_sparing(others, 10)
  expect board.is_within_limits() and board.stacks.all(stack => Set.of(stack.readers).size == 3)
  expect board.count_changed(start, others) <= most_packets
}

// One copy, which the first of `readers` knows most about, and which only they may read.
fn open_to(readers: [Int], pages: Pages) -> Stack {
  fits = List.filled_by(4, reader => {
    if reader == readers[0] {
      Fit.expert
    } else if readers.has(reader) {
      Fit.generalist
    } else {
      Fit.barred
    }
  })

  Stack { pages, copies: 1, fits }
}

fn readers_within(limits: List<Limit?>, stacks: List<Stack>) -> List<List<Int>> {
  var board = Board(stacks, limits)
  board.hand_out()
  board.stacks.map(stack => stack.readers)
}

test "room is made by a move, by a swap or along a chain" {
  expect readers_within([20, none], [open_to([0, 1], 20), open_to([0], 10)]) == [[1], [0]]
  expect readers_within([30, 20], [open_to([0, 1], 20), open_to([1, 0], 15), open_to([0], 12)])
    == [[1], [0], [0]]

  chain: List<Stack> = [
    open_to([0, 1], 10),
    open_to([1, 2], 10),
    open_to([2, 3], 10),
    open_to([0], 10),
  ]
  expect readers_within([10, 10, 10, 10], chain) == [[1], [2], [3], [0]]
}

test "only a rebalance moves what's held to make room, and never what's pinned" {
  has_notes = each(false, true)
  noted = Stack { ..held(5), pinned: if has_notes { [0] } else { [] } }
  var board = Board([held(5), noted, open_to([0], 10)], [10, none])
  board.hand_out_sparing([0, 1], 10)
  expect board.loads == [10, 0] and board.stacks[2].readers.is_empty()

  board.rebalance()
  expect board.stacks[2].readers.is_empty() == has_notes
  expect board.loads == if has_notes { [5, 5] } else { [10, 10] }
}

test "at a foundation's size, everything is dealt when the limits have 1% to spare" {
  stacks = foundation_stacks(u64(each(0..10)))
  total = 3 * stacks.sum(stack => stack.pages)
  var limits = no_limits(12)
  for reader in 0..12 {
    limits[reader] = Limit(total * 101 * (reader + 5) / (100 * 126))
  }

  var board = Board(stacks, limits)
  board.hand_out()
  expect board.is_within_limits() and board.stacks.all(stack => Set.of(stack.readers).size == 3)
}

type Standing = barred | free | holder | pinned
data DrawnStack { pages: Pages, copies: Copies, standings: [Standing; 4] }
type Copies = Int where 0 <= it <= 4

fn DrawnStack.stack(self) -> Stack {
  readers = List.filled_by(4, reader => reader)
  holders = readers.filter(reader => @standings[reader] is :holder | :pinned)
  Stack {
    pages: @pages,
    copies: @copies,
    fits: @standings.map(standing => if standing is :barred { Fit.barred } else { Fit.generalist }),
    holders,
    pinned: readers.filter(reader => @standings[reader] is :pinned),
    readers: holders,
  }
}

// `settle` would overrule a search that got this wrong, and then only the balance would suffer.
test "handing out takes from no holder, and no search takes from a pinned one" (
  drawn: List<DrawnStack>,
) {
  start = Board(drawn.map(stack => stack.stack()), no_limits(4))
  var repaired = copy start, reshuffled = copy start
  repaired.hand_out_sparing([0, 1, 2, 3], 10)
  expect repaired.stacks.all(stack => stack.holders.all(reader => stack.readers.has(reader)))

  reshuffled.take_back_surplus()
  reshuffled.hand_out()
  reshuffled.rebalance()
  expect reshuffled.stacks.all(stack => stack.pinned.all(reader => stack.readers.has(reader)))
}

type SmallNumber = Int where 0 <= it <= 60

test "no search goes above a limit, miscounts a load or leaves a copy that someone has room for" (
  drawn: List<(DrawnStack, SmallNumber)>,
  limits: [SmallNumber?; 4],
) {
  stacks = drawn.map(((entry, pages)) => Stack { ..entry.stack(), pages: 1 + pages / 2 })
  var start = Board(stacks, limits.map(limit => Limit.of(try limit)))
  start.take_back_excess()
  var repaired = copy start, reshuffled = copy start
  repaired.hand_out()
  reshuffled.rebalance()
  for board in [repaired, reshuffled] {
    expect board.is_within_limits() and board.loads == Board(board.stacks, board.limits).loads
    for index, stack in board.stacks {
      expect Set.of(stack.readers).size == stack.readers.size
      expect stack.readers.all(reader => stack.fits[reader] is not :barred)
      expect stack.readers.size >= stack.copies or board.takers(stack).is_empty()
      expect start.stacks[index].readers.all(
        reader => stack.readers.has(reader) or not stack.pinned.has(reader)
      )
    }
  }
}

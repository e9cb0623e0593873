// The search for even loads. Readers are numbered here, and each application is a stack of copies
// to hand out. The search lowers one cost: the sum of the squares of the loads, plus a price for
// each copy that goes to someone who doesn't know its subject, or that changes hands.
part room

import ./round { Limit, Pages }

// How far above the average load a repair may take a packet, in percent.
pub type Slack = Int where it >= 0

pub type Fit = barred | generalist | expert

pub data Stack {
  pages: Pages,
  copies: Int,
  fits: List<Fit>,           // by reader
  holders: List<Int> = [],   // who held a copy before this search
  pinned: List<Int> = [],    // the holders who have finished, or have notes
  finished: List<Int> = [],  // those of them who have finished
  readers: List<Int> = [],   // who holds a copy now
}

pub type Board {
  pub readonly stacks: List<Stack>,
  pub readonly loads: List<Int>,  // pages, by reader
  limits: List<Limit?>,
  is_open: List<Bool>,  // whether each reader's packet may be given more
}

// These are in squared pages, like the loads' part of the cost.
data Prices { off_subject: Int, transfer: Int = 0, off_subject_transfer: Int = 0 }

// One copy of one stack.
data Seat { stack: Int, position: Int }

pub fn Board.new(take stacks: List<Stack>, take limits: List<Limit?>) -> Board {
  var loads = List.filled(limits.size, 0)
  for stack in stacks {
    for reader in stack.readers { loads[reader] += stack.pages }
  }

  Board { stacks, loads, is_open: List.filled(limits.size, true), limits }
}

// Where a stack has more readers than copies, takes them from those who aren't pinned: first from
// whoever is above their limit, and then from the heaviest. If all are pinned, notes only give way
// here to a limit, and otherwise `settle` chooses.
pub fn Board.take_back_surplus(edit self) {
  for index in @longest_first() {
    while @spare_reader(@stacks[index]) is some(reader) { @unseat(index, reader) }
  }
}

fn Board.spare_reader(self, stack: Stack) -> Int? {
  if stack.readers.size <= stack.copies { return none }

  unpinned = stack.readers.filter(reader => not stack.pinned.has(reader))
  unpinned.max_by(reader => (@excess(reader), @loads[reader]))
    else stack.readers.first_where(reader => @excess(reader) > 0 and not stack.finished.has(reader))
}

// Brings each reader within their limit, as far as their finished reviews allow. What went early
// may fit again once something longer has gone, and then it comes back.
pub fn Board.take_back_excess(edit self) {
  for reader in @all_readers() {
    var taken = List<Int>()
    while @next_to_go(reader) is some(index) {
      @unseat(index, reader)
      taken.push(index)
    }

    for _, index in reverse taken {
      if @has_room(reader, @stacks[index].pages) { @seat(index, reader) }
    }
  }
}

// Those with notes go last, and within each kind, those that nobody else has room for.
fn Board.next_to_go(self, reader: Int) -> Int? {
  excess = @excess(reader)
  if excess == 0 { return none }

  @longest_first()
    .filter(index => @stacks[index].readers.has(reader) and not @stacks[index].finished.has(reader))
    .min_by(index => {
      stack = @stacks[index]
      would_be_short = stack.readers.size + @takers(stack).size <= stack.copies
      (stack.pinned.has(reader), would_be_short, relief_order(stack.pages, excess))
    })
}

// To shed `excess` pages in few copies, start with the shortest that's enough, or else the longest.
fn relief_order(pages: Int, excess: Int) -> (Bool, Int) { (pages < excess, (pages - excess).abs()) }

// Hands out each copy that an open packet can take, as evenly as it can. Holders keep theirs.
pub fn Board.hand_out(edit self) {
  typical = @typical_pages()
  prices = Prices { off_subject: 4 * typical * typical }
  for index in @longest_first() { @fill(index, prices) }

  loop {
    @even_out(@seats_not_with(stack => stack.holders), prices)
    if not @fill_shortages(stack => stack.holders) { return }
  }
}

// Subjects count for a lot at first, and less with each pass, so that the matches that are given up
// for balance are the ones that it needs. In the end a match is worth about half an application's
// difference between two packets.
fn Board.even_out(edit self, seats: [Seat], first_prices: Prices) {
  typical = @typical_pages()
  var prices = first_prices
  loop {
    @improve(seats, prices)
    if prices.off_subject == typical { return }
    prices.off_subject = max(prices.off_subject / 4, typical)
  }
}

// Like `hand_out`, but adds to as few of the `quiet` readers' packets as it can find a way to. It
// starts by spreading the copies over everyone, and then closes each quiet packet, heaviest first,
// that the others can cover for. A load may rise to `slack` above the average, or to what the
// spreading made it if that's more.
pub fn Board.hand_out_sparing(edit self, quiet: [Int], slack: Slack) {
  var start = copy self
  @hand_out()
  spread = copy self
  for reader in quiet.sorted_by(reader => -start.loads[reader]) {
    if @count_changed(start, quiet) == 0 { return }

    start.is_open[reader] = false
    var trial = copy start
    trial.hand_out()
    if not (trial.fills_as_many(self) and trial.is_within_slack(spread, slack)) {
      start.is_open[reader] = true
    } else if trial.count_changed(start, quiet) < @count_changed(start, quiet) {
      @stacks = trial.stacks
      @loads = trial.loads
    }
  }
}

// Evens out the loads by moving copies that aren't pinned. A transfer is a nuisance, so it's priced
// to be worthwhile only between packets that differ by more than about one application.
pub fn Board.rebalance(edit self) {
  typical = @typical_pages()
  prices = Prices { off_subject: typical, transfer: typical * typical / 4 }
  loop {
    // Experts get the first pick, through a surcharge on any other transfer that few can repay.
    movable = @seats_not_with(stack => stack.pinned)
    @improve(movable, Prices { ..prices, off_subject_transfer: typical * @loads.sum() })
    @improve(movable, prices)
    if not @fill_shortages(stack => stack.pinned) { return }
  }
}

fn Board.count_changed(self, start: Board, readers: [Int]) -> Int {
  readers.count(reader => @loads[reader] != start.loads[reader])
}

fn Board.fills_as_many(self, other: Board) -> Bool {
  every index, stack in @stacks { stack.readers.size >= other.stacks[index].readers.size }
}

// Whether each load is within the slack, or no more than `spread` makes it.
fn Board.is_within_slack(self, spread: Board, slack: Slack) -> Bool {
  counted = @loads_in_average()
  ceiling = i128(counted.sum()) * (100 + i128(slack)) / (100 * i128(counted.size))
  every reader, load in @loads { load <= spread.loads[reader] or i128(load) <= ceiling }
}

// Leaves out the readers whose limits hold them below the average. That raises it, and may leave
// more of them below it. The heaviest reader always counts.
fn Board.loads_in_average(self) -> List<Int> {
  var counted = @all_readers()
  loop {
    total = counted.sum(reader => @loads[reader])
    count = counted.size
    counted.retain(reader => {
      limit = @limits[reader] else return true
      max(Int(limit), @loads[reader]) * count >= total
    })

    if counted.size == count { return counted.map(reader => @loads[reader]) }
  }
}

fn Board.all_readers(self) -> List<Int> { List.filled_by(@loads.size, reader => reader) }

fn Board.typical_pages(self) -> Int {
  if @stacks.is_empty() { 1 } else { @stacks.sum(stack => stack.pages) / @stacks.size }
}

fn Board.longest_first(self) -> List<Int> {
  List.filled_by(@stacks.size, index => index).sorted_by(index => -@stacks[index].pages)
}

fn Board.can_take(self, reader: Int, stack: Stack) -> Bool {
  @is_open[reader] and stack.fits[reader] is not :barred and not stack.readers.has(reader)
}

// Whether the reader would be within their limit with this many more pages, or fewer if negative.
fn Board.has_room(self, reader: Int, pages: Int) -> Bool {
  limit = @limits[reader] else return true
  @loads[reader] + pages <= limit
}

// How many pages the reader is above their limit.
fn Board.excess(self, reader: Int) -> Int {
  limit = @limits[reader] else return 0
  max(@loads[reader] - limit, 0)
}

// What it costs to have this reader at this position, apart from the load. Leaving an application
// with no expert at all costs three times as much as any other mismatch.
fn Stack.price(self, position: Int, reader: Int, prices: Prices) -> Int {
  is_new = not @holders.has(reader)
  if @fits[reader] is :expert {
    return if is_new { prices.transfer } else { 0 }
  }

  transfer = if is_new { prices.transfer + prices.off_subject_transfer } else { 0 }
  for at, other in @readers {
    if at != position and @fits[other] is :expert { return transfer + prices.off_subject }
  }

  transfer + 3 * prices.off_subject
}

fn Board.seat(edit self, index: Int, reader: Int) {
  @stacks[index].readers.push(reader)
  @loads[reader] += @stacks[index].pages
}

fn Board.unseat(edit self, index: Int, reader: Int) {
  @stacks[index].readers.retain(other => other != reader)
  @loads[reader] -= @stacks[index].pages
}

fn Board.fill(edit self, index: Int, prices: Prices) {
  while @best_taker(@stacks[index], prices) is some(reader) { @seat(index, reader) }
}

fn Board.takers(self, stack: Stack) -> List<Int> {
  @all_readers().filter(reader => @can_take(reader, stack) and @has_room(reader, stack.pages))
}

fn Board.best_taker(self, stack: Stack, prices: Prices) -> Int? {
  if stack.readers.size >= stack.copies { return none }

  @takers(stack).min_by(reader => {
    2 * stack.pages * @loads[reader] + stack.price(stack.readers.size, reader, prices)
  })
}

// Moves and swaps copies until neither helps. Each one lowers the cost, so this ends.
fn Board.improve(edit self, seats: [Seat], prices: Prices) {
  while @move_each(seats, prices) or @swap_each(seats, prices) {}
}

fn Board.seats(self) -> List<Seat> {
  var seats = List<Seat>()
  for index in @longest_first() {
    for position in 0..@stacks[index].readers.size { seats.push(Seat { stack: index, position }) }
  }

  seats
}

fn Board.seats_not_with(self, fixed: fn(Stack) -> [Int]) -> List<Seat> {
  @seats().filter(seat => not fixed(@stacks[seat.stack]).has(@reader_at(seat)))
}

fn Board.reader_at(self, seat: Seat) -> Int { @stacks[seat.stack].readers[seat.position] }

// How much the sum of the squares falls when these pages pass from one reader to the other.
fn Board.load_gain(self, giver: Int, taker: Int, pages: Int) -> Int {
  2 * pages * (@loads[giver] - @loads[taker] - pages)
}

fn Board.price_gain(self, seat: Seat, taker: Int, prices: Prices) -> Int {
  stack = @stacks[seat.stack]
  stack.price(seat.position, @reader_at(seat), prices) - stack.price(seat.position, taker, prices)
}

fn Board.give(edit self, seat: Seat, taker: Int) {
  giver = @reader_at(seat)
  pages = @stacks[seat.stack].pages
  @loads[giver] -= pages
  @loads[taker] += pages
  @stacks[seat.stack].readers[seat.position] = taker
}

// Gives each seat to whoever lowers the cost most. Returns whether any moved.
fn Board.move_each(edit self, seats: [Seat], prices: Prices) -> Bool {
  var has_changed = false
  for seat in seats {
    taker = @best_move(seat, prices) else continue
    @give(seat, taker)
    has_changed = true
  }

  has_changed
}

fn Board.best_move(self, seat: Seat, prices: Prices) -> Int? {
  stack = @stacks[seat.stack]
  var best: Int? = none, best_gain = 0
  for taker in 0..@loads.size {
    if not @can_take(taker, stack) { continue }

    gain = @load_gain(@reader_at(seat), taker, stack.pages) + @price_gain(seat, taker, prices)
    if gain > best_gain and @has_room(taker, stack.pages) {
      best = taker
      best_gain = gain
    }
  }

  best
}

// Swaps each seat's reader with that of the seat that lowers the cost most. Returns whether any
// were swapped.
fn Board.swap_each(edit self, seats: [Seat], prices: Prices) -> Bool {
  var has_changed = false
  for seat in seats {
    other = @best_swap(seat, seats, prices) else continue
    giver = @reader_at(seat)
    @give(seat, @reader_at(other))
    @give(other, giver)
    has_changed = true
  }

  has_changed
}

fn Board.best_swap(self, seat: Seat, seats: [Seat], prices: Prices) -> Seat? {
  stack = @stacks[seat.stack]
  giver = @reader_at(seat)
  var best: Seat? = none, best_gain = 0
  for other in seats {
    taker = @reader_at(other)
    other_stack = @stacks[other.stack]
    if not (@can_take(taker, stack) and @can_take(giver, other_stack)) { continue }

    passed = stack.pages - other_stack.pages
    gain = @load_gain(giver, taker, passed)
      + @price_gain(seat, taker, prices)
      + @price_gain(other, giver, prices)
    if gain > best_gain and @has_room(taker, passed) and @has_room(giver, -passed) {
      best = other
      best_gain = gain
    }
  }

  best
}

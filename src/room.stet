// Makes room for the copies that are left over, by moving others out of packets that have a limit.
// This comes ahead of subjects and balance, so it ignores prices. It may miss a packing that
// exists.
part of balance

data RoomSearch {
  movable: List<Seat>,
  may_chain: Bool,                  // whether a taker may pass on copies of their own in turn
  waiting: List<Int> = [],          // the readers so far along a chain, who can't be in it twice
  too_much: Map<Int, Int> = Map(),  // by reader, the least excess that they couldn't shed
}

// Moves no copy that's with one of its stack's `fixed` readers. Returns whether it filled any seat.
fn Board.fill_shortages(edit self, fixed: fn(Stack) -> [Int]) -> Bool {
  var has_filled = false
  while @stacks.any(stack => stack.readers.size < stack.copies) {
    // A saved deal doesn't keep the seats' positions, and a second run has to find no more than
    // this.
    movable = @seats_not_with(fixed).sorted_by(seat => (seat.stack, @reader_at(seat)))
    if not (@squeeze_in(RoomSearch { movable, may_chain: false })
        or @squeeze_in(RoomSearch { movable, may_chain: true })) {
      break
    }

    has_filled = true
  }

  has_filled
}

// The shortest go first, since a reader who can't make room for one needn't be tried for the rest.
fn Board.squeeze_in(edit self, take start: RoomSearch) -> Bool {
  var search = start, has_filled = false
  for _, index in reverse @longest_first() {
    for reader in 0..@loads.size {
      if @stacks[index].readers.size >= @stacks[index].copies { break }
      if not @can_take(reader, @stacks[index]) { continue }

      @seat(index, reader)
      if @shed_excess(reader, edit search) { has_filled = true } else { @unseat(index, reader) }
    }
  }

  has_filled
}

// Brings the reader within their limit, and puts nobody else above theirs. If it can't, it returns
// false and leaves every copy where it was.
fn Board.shed_excess(edit self, reader: Int, edit search: RoomSearch) -> Bool {
  excess = @excess(reader)
  if excess == 0 { return true }
  if search.too_much.get(reader) is some(least) and least <= excess { return false }

  before = search.movable.map(seat => @reader_at(seat))
  own = search.movable
    .filter(seat => @reader_at(seat) == reader)
    .sorted_by(seat => relief_order(@stacks[seat.stack].pages, excess))
  for way in Relief.all {
    for seat in own {
      if @reader_at(seat) != reader { continue }

      match way {
        :move => @move_away(seat)
        :swap => @swap_for_shorter(seat, search.movable)
        :chain => if search.may_chain { @pass_along(seat, edit search) }
      }

      if @excess(reader) == 0 { return true }
    }
  }

  for at, seat in search.movable { @give(seat, before[at]) }
  search.too_much[reader] = excess
  false
}

// From the one that disturbs least.
type Relief = move | swap | chain

// Uses a reader with no limit if it can, and otherwise the tightest fit.
fn Board.move_away(edit self, seat: Seat) {
  best = @takers(@stacks[seat.stack]).min_by(taker => {
    if @limits[taker] is some(limit) {
      (true, limit - @loads[taker])
    } else {
      (false, @loads[taker])
    }
  })

  if best is some(taker) { @give(seat, taker) }
}

fn Board.swap_for_shorter(edit self, seat: Seat, movable: [Seat]) {
  giver = @reader_at(seat)
  stack = @stacks[seat.stack]
  partners = movable.filter(other => {
    passed = stack.pages - @stacks[other.stack].pages
    passed > 0
      and @has_room(@reader_at(other), passed)
      and @can_take(@reader_at(other), stack)
      and @can_take(giver, @stacks[other.stack])
  })

  best =
    partners.min_by(other => relief_order(stack.pages - @stacks[other.stack].pages, @excess(giver)))
  if best is some(other) {
    @give(seat, @reader_at(other))
    @give(other, giver)
  }
}

// Gives the copy to a reader who can shed enough of their own.
fn Board.pass_along(edit self, seat: Seat, edit search: RoomSearch) {
  giver = @reader_at(seat)
  search.waiting.push(giver)
  for taker in 0..@loads.size {
    if search.waiting.has(taker) or not @can_take(taker, @stacks[seat.stack]) { continue }

    @give(seat, taker)
    if @shed_excess(taker, edit search) { break }
    @give(seat, giver)
  }

  _ = search.waiting.pop()
}

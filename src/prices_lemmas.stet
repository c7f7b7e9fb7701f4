// Why Bellman and Ford's method settles within a round for each guest, if any prices will do.
//
// Lowering shares is raising their negatives, so both searches are cases of one. It raises some
// *levels* until none is further below another than the *gap* between those two allows.
part of prices

spec data Gaps { offers: Bids, tolerance: Int, is_negated: Bool }

spec fn Gaps.between(self, from: Int, to: Int) -> Int {
  if @is_negated {
    leeway(@offers, @tolerance, to, from)
  } else {
    leeway(@offers, @tolerance, from, to)
  }
}

// How much more than `holder` a guest can pay, at prices that are within the tolerance.
spec fn leeway(offers: Bids, tolerance: Int, guest: Int, holder: Int) -> Int {
  if not (0 <= guest < offers.guest_count() and 0 <= holder < offers.guest_count()) { return 0 }
  (row, rooms) = (offers.values[guest], offers.placement)
  (own, other) = (rooms.room_of[guest], rooms.room_of[holder])
  most =
    row[own] - max(row[other], best_empty_worth(offers, guest, offers.room_count())) + tolerance
  if own == other or headcount(rooms.room_of, own) < rooms.places[own] {
    min(most, 0)
  } else {
    most
  }
}

// The most that any empty room before `end` is worth to a guest, or 0 if there's none.
spec fn best_empty_worth(offers: Bids, guest: Int, end: Int) -> Int {
  require 0 <= guest < offers.guest_count(), 0 <= end <= offers.room_count()

  spec room_of = offers.placement.room_of
  claim every room in 0..end { room_of.has(room) or offers.values[guest][room] <= result }
  claim result == 0 or any room in 0..end {
    not room_of.has(room) and offers.values[guest][room] == result
  }

  if end == 0 { return 0 }
  earlier = best_empty_worth(offers, guest, end - 1)
  if offers.placement.room_of.has(end - 1) {
    earlier
  } else {
    max(earlier, offers.values[guest][end - 1])
  }
}

spec fn marks_empty_rooms(is_empty: [Bool], offers: Bids) -> Bool {
  is_empty.size == offers.room_count()
    and every room, mark in is_empty { mark == not offers.placement.room_of.has(room) }
}

spec fn is_leeway_table(leeways: [List<Int>], offers: Bids, tolerance: Int) -> Bool {
  leeways.size == offers.guest_count() and every guest, row in leeways {
    row.size == leeways.size
      and every holder, most in row { most == leeway(offers, tolerance, guest, holder) }
  }
}

spec fn keeps_leeway(offers: Bids, shares: [Int], tolerance: Int) -> Bool {
  shares.size == offers.guest_count() and every guest in 0..shares.size {
    every holder in 0..shares.size {
      shares[guest] - shares[holder] <= leeway(offers, tolerance, guest, holder)
    }
  }
}

proof fn prices_are_what_keeps_leeway(offers: Bids, shares: [Int], tolerance: Int) {
  about are_prices_within(offers, shares, tolerance)
  claim if tolerance >= 0 {
    are_prices_within(offers, shares, tolerance) == keeps_leeway(offers, shares, tolerance)
  }
}

spec fn negated(shares: [Int]) -> [Int] { shares.map(share => -share) }

spec fn keeps_gaps(levels: [Int], gaps: Gaps) -> Bool {
  every from in 0..levels.size {
    every to in 0..levels.size { levels[to] >= levels[from] - gaps.between(from, to) }
  }
}

spec fn is_at_most(low: [Int], high: [Int]) -> Bool {
  low.size == high.size and every at in 0..low.size { low[at] <= high[at] }
}

// Whether a round has raised each level just enough for the levels before it.
spec fn is_round(before: [Int], after: [Int], gaps: Gaps) -> Bool {
  is_at_most(before, after) and every to, level in after {
    (every from in 0..before.size { level >= before[from] - gaps.between(from, to) })
      and (level == before[to]
        or any from in 0..before.size { level == before[from] - gaps.between(from, to) })
  }
}

spec fn equal_count(a: [Int], b: [Int], end: Int) -> Int {
  claim 0 <= result <= max(end, 0)

  if not 0 < end <= min(a.size, b.size) { return 0 }
  equal_count(a, b, end - 1) + Int(a[end - 1] == b[end - 1])
}

// Whether `ceiling` keeps the gaps, so that no round passes it, and `count` levels have reached it.
spec fn is_ceiling(ceiling: [Int], levels: [Int], gaps: Gaps, count: Int) -> Bool {
  keeps_gaps(ceiling, gaps)
    and is_at_most(levels, ceiling)
    and equal_count(levels, ceiling, levels.size) >= count
}

// Whether `count` of the levels will never rise again, or else there are no prices to be found.
spec fn has_settled(levels: [Int], gaps: Gaps, count: Int) -> Bool {
  if has_prices_within(gaps.offers, gaps.tolerance) {
    any ceiling: Rival { is_ceiling(ceiling.shares, levels, gaps, count) }
  }
}

proof fn one_starts_settled(start: [Int], gaps: Gaps) {
  require start.size == gaps.offers.guest_count(), gaps.tolerance >= 0
  claim has_settled(start, gaps, 1)

  prove every rival: Rival {
    if are_prices_within(gaps.offers, rival.shares, gaps.tolerance) { has_settled(start, gaps, 1) }
  } by {
    touch_the_start(start, if gaps.is_negated { negated(rival.shares) } else { rival.shares }, gaps)
  }
}

// Any levels that keep the gaps can be moved up or down until they just touch the start.
proof fn touch_the_start(start: [Int], levels: [Int], gaps: Gaps) {
  require start.size == levels.size >= 1, keeps_gaps(levels, gaps)
  claim has_settled(start, gaps, 1)

  spec nearest = least_headroom(start, levels, start.map(_ => true), start.size)
  spec ceiling = Rival { shares: levels.map(level => level - levels[nearest] + start[nearest]) }
  one_is_equal(start, ceiling.shares, nearest, start.size)
}

proof fn each_round_settles_one(before: [Int], after: [Int], gaps: Gaps, count: Int) {
  require has_settled(before, gaps, count), is_round(before, after, gaps), before != after
  claim has_settled(after, gaps, count + 1)

  prove every ceiling: Rival {
    if is_ceiling(ceiling.shares, before, gaps, count) { has_settled(after, gaps, count + 1) }
  } by {
    lower_the_ceiling(ceiling.shares, before, after, gaps, count)
  }
}

// Where the ceiling hadn't been reached, it can come down until it touches another level.
proof fn lower_the_ceiling(ceiling: [Int], before: [Int], after: [Int], gaps: Gaps, count: Int) {
  require is_ceiling(ceiling, before, gaps, count), is_round(before, after, gaps), before != after
  claim has_settled(after, gaps, count + 1)

  spec all = range_list(0, before.size)
  spec is_open = all.map(at => before[at] != ceiling[at])
  spec nearest = least_headroom(after, ceiling, is_open, before.size)
  spec drop = ceiling[nearest] - after[nearest]
  spec lower = Rival {
    shares: all.map(at => if is_open[at] { ceiling[at] - drop } else { ceiling[at] }),
  }

  prove is_at_most(after, lower.shares)
  prove keeps_gaps(lower.shares, gaps)
  one_more_is_equal(before, ceiling, after, lower.shares, nearest, before.size)
}

// Where the levels come closest to the ceiling, among the open positions, or -1 if there are none.
spec fn least_headroom(levels: [Int], ceiling: [Int], is_open: [Bool], end: Int) -> Int {
  require 0 <= end <= levels.size, levels.size == ceiling.size == is_open.size
  claim result == -1 or 0 <= result < end and is_open[result]
  claim every at in 0..end {
    if is_open[at] {
      result >= 0 and ceiling[result] - levels[result] <= ceiling[at] - levels[at]
    }
  }

  if end == 0 { return -1 }
  (earlier, last) = (least_headroom(levels, ceiling, is_open, end - 1), end - 1)
  if not is_open[last] { return earlier }
  if earlier < 0 or ceiling[last] - levels[last] < ceiling[earlier] - levels[earlier] {
    last
  } else {
    earlier
  }
}

proof fn one_is_equal(a: [Int], b: [Int], at: Int, end: Int) {
  require 0 <= at < end <= a.size == b.size, a[at] == b[at]
  claim equal_count(a, b, end) >= 1

  if at < end - 1 { one_is_equal(a, b, at, end - 1) }
}

proof fn one_more_is_equal(a: [Int], b: [Int], next_a: [Int], next_b: [Int], added: Int, end: Int) {
  require 0 <= end <= a.size, a.size == b.size == next_a.size == next_b.size
  require every at in 0..a.size {
    if a[at] == b[at] { next_a[at] == next_b[at] }
  }

  require 0 <= added < a.size, a[added] != b[added], next_a[added] == next_b[added]
  claim equal_count(next_a, next_b, end) >= equal_count(a, b, end) + Int(added < end)

  if end > 0 { one_more_is_equal(a, b, next_a, next_b, added, end - 1) }
}

proof fn these_are_prices(offers: Bids, tolerance: Int, shares: [Int]) {
  require are_prices_within(offers, shares, tolerance)
  claim has_prices_within(offers, tolerance)
}

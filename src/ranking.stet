// Keeps the amounts largest first, to add up the largest few without a pass over all of them.

import ./amount { Cents }

data Entry { at: Int, cents: Cents }

pub type Ranking { pub readonly amounts: ProofOnly<List<Cents>>, entries: List<Entry> }
  claim @entries.size == @amounts.size and is_permutation(@entries, numbered(@amounts))
  claim every later in 0..@entries.size {
    every earlier in 0..later { @entries[earlier].cents >= @entries[later].cents }
  }

// The sum of the largest amounts. Each of them is at least `level`, and no other is above it.
pub data Largest { total: i128, level: Cents }

// How far the amounts from `start` on stand above `level`, in all, leaving out those above `cap`.
pub spec fn excess(amounts: [Cents], start: Int, level: Int, cap: Int) -> Int {
  require 0 <= start <= amounts.size
  decreases amounts.size - start
  claim 0 <= result and (level < 0 or result <= (amounts.size - start) << 63)

  if start == amounts.size { return 0 }
  own = if level < amounts[start] <= cap { amounts[start] - level } else { 0 }
  own + excess(amounts, start + 1, level, cap)
}

pub fn Ranking.new(amounts: [Cents]) -> Ranking {
  claim result.amounts == amounts

  var entries = List.filled_by(amounts.size, at => Entry { at, cents: amounts[at] })

  // Equal amounts go latest first, so that a scan doesn't pass over the copies before its start.
  entries.reverse()
  entries.sort_by_int(entry => -entry.cents)
  Ranking { amounts: proof_only(amounts), entries }
}

// Adds up the `count` largest positive amounts from `start` on, leaving out those above `cap`.
pub fn Ranking.largest(self, start: Size, count: Size, cap: Int) -> Largest {
  proved require start <= @amounts.size
  claim result.level >= 0
  claim result.total == count * result.level + excess(@amounts, start, result.level, cap)

  var total = i128(0), taken = 0, level = 0
  spec var end = @entries.size
  for rank, entry in @entries {
    invariant level == 0
      and end == @entries.size
      and 0 <= taken <= count
      and 0 <= total <= taken << 63
    invariant every earlier in @entries[..rank] { earlier.cents > 0 }
    invariant taken == @entries[..rank].count(each => is_allowed(each, start, cap))
    invariant total
      == @entries[..rank].sum(each => if is_allowed(each, start, cap) { each.cents } else { 0 })

    if entry.cents <= 0 or taken == count {
      level = max(entry.cents, 0)
      spec end = rank
      break
    }

    if entry.at >= start and entry.cents <= cap {
      total += entry.cents
      taken += 1
    }
  }

  proof excess_of_first(@entries, end, start, level, cap)
  proof excess_in_any_order(@amounts, @entries, start, level, cap)
  Largest { total, level }
}

spec fn numbered(amounts: [Cents]) -> [Entry] {
  require amounts.size <= 1 << 56

  range_list(0, amounts.size).map(at => Entry { at, cents: amounts[at] })
}

spec fn is_allowed(entry: Entry, start: Int, cap: Int) -> Bool {
  entry.at >= start and entry.cents <= cap
}

spec fn own_excess(entry: Entry, start: Int, level: Int, cap: Int) -> Int {
  if is_allowed(entry, start, cap) { max(entry.cents - level, 0) } else { 0 }
}

// Only the entries before `end` stand above the level.
proof fn excess_of_first(entries: [Entry], end: Int, start: Int, level: Int, cap: Int) {
  require 0 <= end <= entries.size
  require every rank, entry in entries {
    if rank < end { entry.cents >= level } else { entry.cents <= level }
  }

  decreases entries.size
  claim entries.sum(each => own_excess(each, start, level, cap))
    == entries[..end].sum(each => if is_allowed(each, start, cap) { each.cents } else { 0 })
      - level * entries[..end].count(each => is_allowed(each, start, cap))

  if entries.size == 0 { return }
  excess_of_first(entries[..entries.size - 1], min(end, entries.size - 1), start, level, cap)
}

proof fn excess_in_any_order(amounts: [Cents], entries: [Entry], start: Int, level: Int, cap: Int) {
  require 0 <= start <= amounts.size <= 1 << 56, is_permutation(entries, numbered(amounts))
  claim entries.sum(each => own_excess(each, start, level, cap))
    == excess(amounts, start, level, cap)

  excess_from(amounts, 0, start, level, cap)
}

proof fn excess_from(amounts: [Cents], first: Int, start: Int, level: Int, cap: Int) {
  require 0 <= start <= amounts.size <= 1 << 56, 0 <= first <= amounts.size
  decreases amounts.size - first
  claim numbered(amounts)[first..].sum(each => own_excess(each, start, level, cap))
    == excess(amounts, max(first, start), level, cap)

  if first < amounts.size { excess_from(amounts, first + 1, start, level, cap) }
}

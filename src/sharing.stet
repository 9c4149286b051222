// Shares out whole pixels by weight. What one taker has no capacity for goes to the others.

// The largest length or weight. It keeps the totals of a row far inside an Int.
pub const max_number = 1_000_000_000

pub type Pixels = Int where 0 <= it <= max_number
pub type Weight = Int where 0 <= it <= max_number

pub data Taker { weight: Weight, capacity: Pixels }

// An exact number of pixels for each unit of weight, as a fraction.
pub data Rate { pixels: Int, weight: Int } where weight > 0

pub fn Rate.is_below(self, other: Rate) -> Bool {
  i128(@pixels) * other.weight < i128(other.pixels) * @weight
}

// A taker that's full gets its capacity, and has no part in later rounds.
data Slot { taker: Taker, is_full: Bool }

fn Slot.open_weight(self) -> Weight {
  if @is_full { 0 } else { @taker.weight }
}

fn Slot.taken(self) -> Pixels {
  if @is_full { @taker.capacity } else { 0 }
}

// The pixels that are left for the takers that aren't full, and the total of their weights.
data Pool { pixels: Size, weight: Int }

fn Pool.overfills(self, slot: Slot) -> Bool {
  i128(slot.open_weight()) * @pixels > i128(slot.taker.capacity) * @weight
}

// One round: fills each slot whose share is more than it can take, and returns what's left.
fn fill_round(slots: [Slot], pool: Pool) -> (List<Slot>, Pool) {
  proved require pool.weight == slots.sum(slot => slot.open_weight())
  claim result.0.size == slots.size
  claim every i, slot in slots {
    result.0[i] == Slot { ..slot, is_full: slot.is_full or pool.overfills(slot) }
  }

  claim result.1.weight == result.0.sum(slot => slot.open_weight())
  claim result.1.pixels + result.0.sum(slot => slot.taken())
    == pool.pixels + slots.sum(slot => slot.taken())
  claim result.1.pixels * pool.weight >= pool.pixels * result.1.weight
  claim if slots.any(slot => pool.overfills(slot)) { result.1.weight < pool.weight }

  var next = List<Slot>(), pixels: Int = pool.pixels, weight = pool.weight
  for at, slot in slots {
    invariant weight == next.sum(s => s.open_weight()) + slots[at..].sum(s => s.open_weight())
    invariant pixels + next.sum(s => s.taken()) == pool.pixels + slots[..at].sum(s => s.taken())

    // Filling a slot never lowers the others' shares, so the pixels can't run out.
    invariant pixels * pool.weight >= pool.pixels * weight

    if pool.overfills(slot) {
      pixels -= slot.taker.capacity
      weight -= slot.taker.weight
    }

    next.push(Slot { ..slot, is_full: slot.is_full or pool.overfills(slot) })
  }

  (next, Pool { pixels, weight })
}

// Whether `share` is the slot's exact share of the pool, rounded up or down.
spec fn is_rounded(share: Int, slot: Slot, pool: Pool) -> Bool {
  if slot.open_weight() == 0 { return share == slot.taken() }
  (share - 1) * pool.weight < slot.taker.weight * pool.pixels < (share + 1) * pool.weight
}

// Rounds each running total to the nearest pixel, so that errors don't build up along a line.
fn round_shares(slots: [Slot], pool: Pool) -> List<Int> {
  proved require pool.weight == slots.sum(slot => slot.open_weight())
  claim result.size == slots.size
  claim every i, slot in slots { is_rounded(result[i], slot, pool) }
  claim result.sum()
    == slots.sum(slot => slot.taken()) + if pool.weight > 0 { pool.pixels } else { 0 }

  if pool.weight == 0 { return slots.map(slot => Int(slot.taken())) }

  var shares = List<Int>(), carry = pool.weight / 2
  for at, slot in slots {
    invariant shares.size == at and 0 <= carry < pool.weight
    invariant every i in 0..at { is_rounded(shares[i], slots[i], pool) }
    invariant (shares.sum() - slots[..at].sum(s => s.taken())) * pool.weight + carry
      == pool.pixels * slots[..at].sum(s => s.open_weight()) + pool.weight / 2

    due = i128(slot.open_weight()) * pool.pixels + carry
    shares.push(slot.taken() + Int(due / pool.weight))
    carry = Int(due % pool.weight)
  }

  shares
}

// Whether `share` is the taker's weight times the rate, rounded up or down, or all that it can
// take.
pub spec fn is_share_at(rate: Rate, taker: Taker, share: Int) -> Bool {
  (share - 1) * rate.weight < taker.weight * rate.pixels
    and (share == taker.capacity or taker.weight * rate.pixels < (share + 1) * rate.weight)
}

// Returns each taker's share of `pixels`, and the rate that they were rounded from.
pub fn share_out(pixels: Size, takers: [Taker]) -> (List<Int>, Rate) {
  spec shares = result.0
  spec rate = result.1
  claim terminates
  claim shares.size == takers.size and shares.sum() <= pixels
  claim every i, taker in takers { 0 <= shares[i] <= taker.capacity }
  claim rate.pixels >= 0 and every i, taker in takers { is_share_at(rate, taker, shares[i]) }
  claim every i, taker in takers {
    if taker.weight == 0 { shares[i] == 0 }
  }

  // Pixels are only left over if nobody can take them.
  claim if shares.sum() < pixels {
    every i, taker in takers { taker.weight == 0 or shares[i] == taker.capacity }
  }

  claim every i, a in takers {
    every j, b in takers {
      if a == b { shares[i] <= shares[j] + 1 }
    }
  }

  var slots = takers.map(taker => Slot { taker, is_full: false })
  var pool = Pool { pixels, weight: slots.sum(slot => slot.open_weight()) }
  while slots.any(slot => pool.overfills(slot)) {
    decreases pool.weight
    invariant slots.size == takers.size and every i, slot in slots { slot.taker == takers[i] }

    // No pixel is lost or made up.
    invariant pool.pixels + slots.sum(slot => slot.taken()) == pixels

    // The rate only rises, so a slot that's been filled still deserves its capacity.
    invariant every slot in slots {
      if slot.is_full {
        slot.taker.weight > 0
          and slot.taker.capacity * pool.weight <= slot.taker.weight * pool.pixels
      }
    }

    (slots, pool) = fill_round(slots, pool)
  }

  // With no weight left, every taker has all that it can take, as it would at the highest rate.
  final_rate = if pool.weight == 0 {
    Rate { pixels: max_number, weight: 1 }
  } else {
    Rate { pixels: pool.pixels, weight: pool.weight }
  }

  (round_shares(slots, pool), final_rate)
}

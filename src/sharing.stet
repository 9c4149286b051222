// Shares out pixels by weight, exactly. What one taker has no capacity for goes to the others.
import ./fractions { Fraction }
import ./integers { Integer }
import ./units { Pixels, Weight, max_number }

pub data Taker { weight: Weight, capacity: Pixels }

// A taker that's full gets its capacity, and has no part in later rounds.
data Slot { taker: Taker, is_full: Bool }

fn Slot.open_weight(self) -> Weight {
  if @is_full { 0 } else { @taker.weight }
}

fn Slot.taken(self) -> Pixels {
  if @is_full { @taker.capacity } else { 0 }
}

// What's left for the takers that aren't full, and the total of their weights.
data Pool { pixels: Fraction, weight: Int }

fn Pool.overfills(self, slot: Slot) -> Bool {
  claim result
    == (@pixels.bottom.value() * slot.taker.capacity * @weight
      < @pixels.top.value() * slot.open_weight())

  capacity = @pixels.bottom.mul_int(slot.taker.capacity)
  capacity.mul_int(@weight).is_below(@pixels.top.mul_int(slot.open_weight()))
}

// One round: fills each slot whose share is more than it can take, and returns what's left.
fn fill_round(slots: [Slot], pool: Pool) -> (List<Slot>, Pool) {
  spec bottom = pool.pixels.bottom.value()
  proved require pool.weight == slots.sum(slot => slot.open_weight())
  proved require pool.pixels.top.value() >= 0
  claim result.0.size == slots.size
  claim every i, slot in slots {
    result.0[i] == Slot { ..slot, is_full: slot.is_full or pool.overfills(slot) }
  }

  claim result.1.weight == result.0.sum(slot => slot.open_weight())
  claim result.1.pixels.top.value() >= 0 and result.1.pixels.bottom == pool.pixels.bottom
  claim result.1.pixels.top.value() + bottom * result.0.sum(slot => slot.taken())
    == pool.pixels.top.value() + bottom * slots.sum(slot => slot.taken())
  claim result.1.pixels.top.value() * pool.weight >= pool.pixels.top.value() * result.1.weight
  claim if slots.any(slot => pool.overfills(slot)) { result.1.weight < pool.weight }

  var next = List<Slot>(), top = pool.pixels.top, weight = pool.weight
  for at, slot in slots {
    invariant weight == next.sum(s => s.open_weight()) + slots[at..].sum(s => s.open_weight())
    invariant top.value() + bottom * next.sum(s => s.taken())
      == pool.pixels.top.value() + bottom * slots[..at].sum(s => s.taken())

    // Filling a slot never lowers the others' shares, so the pixels can't run out.
    invariant top.value() * pool.weight >= pool.pixels.top.value() * weight

    if pool.overfills(slot) {
      top = top.sub(pool.pixels.bottom.mul_int(slot.taker.capacity))
      weight -= slot.taker.weight
    }

    next.push(Slot { ..slot, is_full: slot.is_full or pool.overfills(slot) })
  }

  (next, Pool { pixels: Fraction(top, pool.pixels.bottom), weight })
}

proof fn shares_add_up(tops: [Integer], slots: [Slot], rate: Fraction) {
  require tops.size == slots.size
  require every i, slot in slots {
    tops[i].value() == rate.bottom.value() * slot.taken() + rate.top.value() * slot.open_weight()
  }

  claim tops.sum(top => top.value())
    == rate.bottom.value() * slots.sum(slot => slot.taken())
      + rate.top.value() * slots.sum(slot => slot.open_weight())

  if slots.size > 0 { shares_add_up(tops[1..], slots[1..], rate) }
}

// `rate` is the pixels that go to each unit of weight. Each taker's share is a fraction that has
// the rate's bottom, so only their tops are kept.
pub data Shares { rate: Fraction, tops: List<Integer> }

// Returns each taker's share of `pixels`.
pub fn share_out(pixels: Fraction, takers: [Taker]) -> Shares {
  proved require pixels.top.value() >= 0

  spec bottom = result.rate.bottom.value()
  spec left_over =
    pixels.top.value() * bottom - result.tops.sum(top => top.value()) * pixels.bottom.value()
  claim terminates
  claim result.tops.size == takers.size and result.rate.top.value() >= 0
  claim bottom % pixels.bottom.value() == 0
  claim every i, taker in takers {
    result.tops[i].value() == min(result.rate.top.value() * taker.weight, bottom * taker.capacity)
  }

  // Pixels are only left over if nobody can take them.
  claim left_over >= 0
  claim if left_over > 0 {
    every i, taker in takers {
      taker.weight == 0 or result.tops[i].value() == bottom * taker.capacity
    }
  }

  claim if left_over > 0 { result.rate.top.value() == bottom * max_number }

  var slots = takers.map(taker => Slot { taker, is_full: false })
  var pool = Pool { pixels, weight: slots.sum(slot => slot.open_weight()) }
  while slots.any(slot => pool.overfills(slot)) {
    decreases pool.weight
    invariant slots.size == takers.size and every i, slot in slots { slot.taker == takers[i] }
    invariant pool.pixels.bottom == pixels.bottom and pool.pixels.top.value() >= 0

    // No pixel is lost or made up.
    invariant pool.pixels.top.value() + pool.pixels.bottom.value() * slots.sum(slot => slot.taken())
      == pixels.top.value()

    // The rate only rises, so a slot that's been filled still deserves its capacity.
    invariant every slot in slots {
      if slot.is_full {
        slot.taker.weight > 0
          and pool.pixels.bottom.value() * slot.taker.capacity * pool.weight
            <= pool.pixels.top.value() * slot.taker.weight
      }
    }

    (slots, pool) = fill_round(slots, pool)
  }

  // With no weight left, every taker has all that it can take, as it would at the highest rate.
  rate = if pool.weight == 0 {
    Fraction(pixels.bottom.mul_int(max_number), pixels.bottom)
  } else {
    Fraction(pool.pixels.top, pixels.bottom.mul_int(pool.weight))
  }

  tops = slots.map(slot => {
    Taker { weight, capacity } = slot.taker
    if slot.is_full { rate.bottom.mul_int(capacity) } else { rate.top.mul_int(weight) }
  })

  proof shares_add_up(tops, slots, rate)
  Shares { rate, tops }
}

// Shares out pixels by weight, exactly. What one taker has no capacity for goes to the others.
import ./fractions { Fraction }
import ./integers { Integer }
import ./units { Pixels, Weight, max_number }

pub data Taker { weight: Weight, capacity: Pixels }

// A taker that's full gets its capacity, and has no part in later rounds.
data Slot { taker: Taker, is_full: Bool }

fn Slot.open_weight(self) -> Weight {
  if @is_full { 0 } else { @taker.weight }
}

fn Slot.taken(self) -> Pixels {
  if @is_full { @taker.capacity } else { 0 }
}

// What's left for the takers that aren't full, and the total of their weights. `scale` parts make a
// pixel.
data Pool { parts: Integer, scale: Integer, weight: Int }

fn Pool.overfills(self, slot: Slot) -> Bool {
  claim result
    == (@scale.value() * slot.taker.capacity * @weight < @parts.value() * slot.open_weight())

  @scale.mul_int(slot.taker.capacity).mul_int(@weight).is_below(@parts.mul_int(slot.open_weight()))
}

// One round: fills each slot whose share is more than it can take, and returns what's left.
fn fill_round(slots: [Slot], pool: Pool) -> (List<Slot>, Pool) {
  spec scale = pool.scale.value()
  proved require pool.weight == slots.sum(slot => slot.open_weight())
  proved require pool.parts.value() >= 0 and scale > 0
  claim result.0.size == slots.size
  claim every i, slot in slots {
    result.0[i] == Slot { ..slot, is_full: slot.is_full or pool.overfills(slot) }
  }

  claim result.1.weight == result.0.sum(slot => slot.open_weight())
  claim result.1.parts.value() >= 0 and result.1.scale == pool.scale
  claim result.1.parts.value() + scale * result.0.sum(slot => slot.taken())
    == pool.parts.value() + scale * slots.sum(slot => slot.taken())
  claim result.1.parts.value() * pool.weight >= pool.parts.value() * result.1.weight
  claim if slots.any(slot => pool.overfills(slot)) { result.1.weight < pool.weight }

  var next = List<Slot>(), parts = pool.parts, weight = pool.weight
  for at, slot in slots {
    invariant weight == next.sum(s => s.open_weight()) + slots[at..].sum(s => s.open_weight())
    invariant parts.value() + scale * next.sum(s => s.taken())
      == pool.parts.value() + scale * slots[..at].sum(s => s.taken())

    // Filling a slot never lowers the others' shares, so the parts can't run out.
    invariant parts.value() * pool.weight >= pool.parts.value() * weight

    if pool.overfills(slot) {
      parts = parts.sub(pool.scale.mul_int(slot.taker.capacity))
      weight -= slot.taker.weight
    }

    next.push(Slot { ..slot, is_full: slot.is_full or pool.overfills(slot) })
  }

  (next, Pool { ..pool, parts, weight })
}

proof fn amounts_add_up(amounts: [Integer], slots: [Slot], pixel: Int, rate: Int) {
  require amounts.size == slots.size
  require every i, slot in slots {
    amounts[i].value() == pixel * slot.taken() + rate * slot.open_weight()
  }

  claim amounts.sum(amount => amount.value())
    == pixel * slots.sum(slot => slot.taken()) + rate * slots.sum(slot => slot.open_weight())

  if slots.size > 0 { amounts_add_up(amounts[1..], slots[1..], pixel, rate) }
}

// Each part of the pixels that were shared out is cut into `cuts` smaller ones, so that every share
// is a whole number of those. `rate` is how many of them go to each unit of weight.
pub data Shares { amounts: List<Integer>, rate: Integer, cuts: Int }

// Returns each taker's share of `pixels`.
pub fn share_out(pixels: Fraction, takers: [Taker]) -> Shares {
  proved require pixels.top.value() >= 0

  spec scale = pixels.bottom.value() * result.cuts
  spec left_over = pixels.top.value() * result.cuts - result.amounts.sum(amount => amount.value())
  claim terminates
  claim result.amounts.size == takers.size and result.rate.value() >= 0 and result.cuts > 0
  claim every i, taker in takers {
    result.amounts[i].value() == min(result.rate.value() * taker.weight, scale * taker.capacity)
  }

  // Pixels are only left over if nobody can take them.
  claim left_over >= 0
  claim if left_over > 0 {
    every i, taker in takers {
      taker.weight == 0 or result.amounts[i].value() == scale * taker.capacity
    }
  }

  claim if left_over > 0 { result.rate.value() == scale * max_number }

  var slots = takers.map(taker => Slot { taker, is_full: false })
  var pool = Pool {
    parts: pixels.top,
    scale: pixels.bottom,
    weight: slots.sum(slot => slot.open_weight()),
  }

  while slots.any(slot => pool.overfills(slot)) {
    decreases pool.weight
    invariant slots.size == takers.size and every i, slot in slots { slot.taker == takers[i] }
    invariant pool.scale == pixels.bottom and pool.parts.value() >= 0

    // No pixel is lost or made up.
    invariant pool.parts.value() + pool.scale.value() * slots.sum(slot => slot.taken())
      == pixels.top.value()

    // The rate only rises, so a slot that's been filled still deserves its capacity.
    invariant every slot in slots {
      if slot.is_full {
        slot.taker.weight > 0
          and pool.scale.value() * slot.taker.capacity * pool.weight
            <= pool.parts.value() * slot.taker.weight
      }
    }

    (slots, pool) = fill_round(slots, pool)
  }

  // With no weight left, every taker has all that it can take, as it would at the highest rate.
  rate = if pool.weight == 0 { pool.scale.mul_int(max_number) } else { pool.parts }
  cuts = max(pool.weight, 1)
  pixel = pool.scale.mul_int(cuts)
  amounts = slots.map(slot => {
    if slot.is_full { pixel.mul_int(slot.taker.capacity) } else { rate.mul_int(slot.taker.weight) }
  })

  proof amounts_add_up(amounts, slots, pixel.value(), rate.value())
  Shares { amounts, rate, cuts }
}

// Twins are identically configured siblings. When wrapping puts them on different lines, this
// holds them all to the exact width that the tightest line gives them, and gives the room that it
// frees to their neighbors.
part twin_proofs

import ./exact_lines { ExactLine, allows, room_for, stretch, stretch_all }
import ./fractions { Fraction }
import ./lines {
  Line, accounts_for, fit, follows_rate, is_rounded, is_sound, is_within_limits, needed_width,
}
import ./sizings { Sizing }
import ./units { Pixels }

spec fn is_split(groups: [List<Sizing>], child: Sizing) -> Bool {
  groups.count(group => group.has(child)) > 1
}

// Whether each child on the line that's configured like this one has the width that the line's rate
// gives it, and leaves no room that it could take.
pub spec fn has_own_share(line: Line, like: Sizing) -> Bool {
  line.widths.size == line.children.size and every i, child in line.children {
    if child == like {
      child.smallest() <= line.widths[i] <= child.largest()
        and follows_rate(child, line.widths[i], line.exact.rate)
        and (line.spare == 0 or line.widths[i] == child.largest())
    }
  }
}

// Whether `line` is full, and has given this twin its share.
pub spec fn sets_width(line: Line, twin: Sizing) -> Bool {
  line.spare == 0 and line.children.has(twin) and has_own_share(line, twin)
}

pub spec fn twins_are_equal(a: ExactLine, b: ExactLine) -> Bool {
  every i, child in a.children {
    every j, other in b.children {
      if child == other { a.width(i).equals(b.width(j)) }
    }
  }
}

// A line whose widths may still change, and its position in the row.
data Pending { at: Size, line: ExactLine }

// The tightest line stays last. A Heap would do, but proofs can only use its order if the
// comparison always returns, which isn't proved of multiplying big integers.
fn enqueue(edit pending: List<Frozen<Pending>>, take item: Frozen<Pending>) {
  proved require is_loosest_first(pending)
  claim is_loosest_first(pending) and is_permutation(pending, old pending + [old item])

  rate = item.line.rate
  at = pending.partition_point(other => not other.line.rate.is_below(rate))
  prove at == pending.size or pending[at].line.rate.is_at_most(rate)
  prove every i in 0..at { rate.is_at_most(pending[i].line.rate) }
  pending.insert(at, item)
}

// The children that are configured one way: how many have no final width yet, and the width that
// those are held to.
data Twins { unfinished: Int = 0, held: Fraction? = none }

fn find_twins(groups: [List<Sizing>]) -> Map<Sizing, Twins> {
  claim every child: Sizing {
    if result.get(child) is some(others) { others.held is none }
  }

  var twins = Map<Sizing, Twins>()
  for group in groups {
    for child in group { twins.get_or_insert(child, Twins {}).unfinished += 1 }
  }

  twins
}

// Whether each held twin on the line has the width that it's held to.
fn is_settled(line: ExactLine, twins: Map<Sizing, Twins>) -> Bool {
  claim result == is_up_to_date(line, twins)

  for i, child in line.children {
    if line.held[i] is none and twins[child].held is some(held) and held.is_below(line.width(i)) {
      return false
    }
  }

  true
}

// Brings `twins` up to date now that the tightest line's widths are final. If that line is full,
// its children's twins on other lines are held to those widths.
fn record_finished(tightest: ExactLine, edit twins: Map<Sizing, Twins>) {
  claim is_held_by(tightest, tightest.children.size, old twins, twins)

  is_full = tightest.is_full()
  for i, child in tightest.children {
    invariant is_held_by(tightest, i, old twins, twins)

    edit others = twins[child]
    others.unfinished -= 1
    if others.unfinished == 0 {
      // No other line needs this width, and a long chain of them could fill gigabytes.
      _ = twins.swap_remove(child)
    } else if is_full and others.held is none {
      others.held = tightest.width(i).simplified()
    }
  }
}

// Fits each group of children on a line of its own.
pub fn fit_together(groups: [List<Sizing>], gap: Pixels, width: Pixels) -> List<Line> {
  claim terminates
  claim result.map(line => line.children) == groups
  claim every line in result { accounts_for(line, gap, width) and is_within_limits(line) }
  claim every a in result {
    every b in result { lines.twins_match(a, b) }
  }

  claim every line in result {
    line.overflow == max(needed_width(line.children, gap) - width, 0)
  }

  claim every line in result {
    every child in line.children {
      has_own_share(line, child)
        or (is_split(groups, child) and any other in result { sets_width(other, child) })
    }
  }

  claim every a in result {
    is_rounded(a) and every b in result { twins_are_equal(a.exact, b.exact) }
  }

  claim if groups is [group] {
    result is [line]
      and line.exact == stretch_all(group, gap, width)
      and line == lines.round(stretch_all(group, gap, width))
  }

  if groups is [group] { return [fit(group, gap, width)] }

  var pending = List<Frozen<Pending>>(), twins = find_twins(groups)
  for at, group in groups {
    invariant is_loosest_first(pending)
    invariant every item in pending {
      item.at < at
        and item.line.children == groups[item.at]
        and item.line.room == room_for(item.line.children, gap, width)
        and can_settle(item.line, twins)
    }

    invariant every i in 0..at { pending.count(item => item.at == i) == 1 }

    enqueue(edit pending, Frozen.of(Pending { at, line: stretch_all(group, gap, width) }))
  }

  // Holding a twin can only loosen its other lines. So a line needn't be fitted again until its
  // turn comes, and if it's up to date by then, it really is the tightest.
  var fitted = List<Line?>.filled(groups.size, none)
  loop {
    decreases (pending.size, count_stale(pending, twins))
    invariant is_loosest_first(pending)
    invariant has_each_line(groups, gap, width, pending, fitted)
    invariant widths_agree(pending, fitted, twins)
    invariant is_held_fairly(groups, fitted, twins)

    spec queued = pending
    Pending { at, line } = pending.pop() else break
    if is_settled(line, twins) {
      spec before = twins
      record_finished(line, edit twins)
      rounded = lines.round(line)
      proof finishing_keeps_agreement(rounded, at, pending, fitted, before, twins)
      proof finishing_holds_fairly(rounded, at, groups, fitted, before, twins)
      fitted[at] = rounded
    } else {
      held = line.children.map(child => twins[child].held)
      refitted = Pending { at, line: stretch(line.children, held, gap, width) }
      proof refitted_can_settle(line, refitted.line, twins)
      prove every entry in fitted {
        if entry is some(other) { is_no_wider(other.exact, refitted.line) }
      } by {
        if entry is some(other) {
          refitted_is_no_narrower(other.exact, line, refitted.line, twins)
        }
      }

      spec requeued = Frozen.of(refitted)
      enqueue(edit pending, Frozen.of(refitted))
      proof refitting_makes_progress(queued, requeued, pending, twins)
    }
  }

  finished = fitted.map(line => line else panic("a line was never fitted"))
  prove finished.size == groups.size
  prove every i, line in finished { line.children == groups[i] and is_sound(line, gap, width) }
  prove every a in finished {
    every b in finished {
      twins_are_equal(a.exact, b.exact) and lines.twins_match(a, b)
    }
  } by {
    equal_twins_match(a, b)
  }

  finished
}

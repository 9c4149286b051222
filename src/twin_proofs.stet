// What stays true while `fit_together` finishes a row's lines, and the lemmas for its steps.
part of twins

// Whether no child on `a` is wider than a twin on `b`.
spec fn is_no_wider(a: ExactLine, b: ExactLine) -> Bool {
  opaque
  every i, child in a.children {
    every j, other in b.children {
      if child == other { a.width(i).is_at_most(b.width(j)) }
    }
  }
}

// A pending line's twins can only be too wide, and it holds none that `twins` doesn't.
spec fn can_settle(line: ExactLine, twins: Map<Sizing, Twins>) -> Bool {
  opaque
  line.fits_if_it_can() and every i, child in line.children {
    if twins.get(child) is some(others) {
      if others.held is some(held) {
        allows(child, held)
          and held.is_at_most(line.width(i))
          and (line.held[i] is none or line.width(i).is_at_most(held))
      } else {
        line.held[i] is none
      }
    }
  }
}

// A finished line's twins have the widths that they're held to, or else can't grow.
spec fn is_final(line: ExactLine, twins: Map<Sizing, Twins>) -> Bool {
  opaque
  every i, child in line.children {
    if twins.get(child) is some(others) {
      line.width(i).equals(others.held else Fraction.whole(child.largest()))
    }
  }
}

spec fn is_up_to_date(line: ExactLine, twins: Map<Sizing, Twins>) -> Bool {
  opaque
  every i, child in line.children {
    if line.held[i] is none and twins.get(child) is some(others) and others.held is some(held) {
      line.width(i).is_at_most(held)
    }
  }
}

// Whether `after` is `before`, once the twins of the line's first `count` children are held.
spec fn is_held_by(
  line: ExactLine,
  count: Int,
  before: Map<Sizing, Twins>,
  after: Map<Sizing, Twins>,
) -> Bool {
  0 <= count <= line.children.size
    and (every i in 0..count { before.has(line.children[i]) })
    and every child: Sizing {
      if after.get(child) is some(now) {
        before.get(child) is some(was)
          and if was.held is none
              and not line.has_spare()
              and line.children.find(child) is some(i)
              and i < count {
                now.held is some(held) and held.equals(line.width(i))
              } else {
                now.held == was.held
              }
      }
    }
}

spec fn is_loosest_first(pending: [Frozen<Pending>]) -> Bool {
  every i, item in pending {
    every j in 0..i { item.line.rate.is_at_most(pending[j].line.rate) }
  }
}

proof fn tightest_is_no_wider(tightest: ExactLine, other: ExactLine, twins: Map<Sizing, Twins>) {
  require can_settle(tightest, twins), is_up_to_date(tightest, twins)
  require every child in tightest.children { twins.has(child) }
  require is_final(other, twins)
    or (can_settle(other, twins) and tightest.rate.is_at_most(other.rate))
  claim is_no_wider(tightest, other)

  prove every i, child in tightest.children {
    every j, sibling in other.children {
      if child == sibling { tightest.width(i).is_at_most(other.width(j)) }
    }
  } by {
    if twins[child].held is some(held) {
      // The held width lies between the two.
      prove tightest.width(i).is_at_most(held) and held.is_at_most(other.width(j))
    } else if is_final(other, twins) {
      exact_lines.limits_apply(tightest, i)
    } else {
      exact_lines.tighter_is_narrower(tightest, i, other, j)
    }
  }
}

proof fn pending_can_still_settle(
  tightest: ExactLine,
  line: ExactLine,
  before: Map<Sizing, Twins>,
  after: Map<Sizing, Twins>,
) {
  require is_held_by(tightest, tightest.children.size, before, after)
  require can_settle(line, before), is_no_wider(tightest, line)
  claim can_settle(line, after)

  prove every i, child in tightest.children { allows(child, tightest.width(i)) } by {
    exact_lines.limits_apply(tightest, i)
  }
}

proof fn finished_stays_final(
  tightest: ExactLine,
  line: ExactLine,
  before: Map<Sizing, Twins>,
  after: Map<Sizing, Twins>,
) {
  require is_held_by(tightest, tightest.children.size, before, after)
  require is_final(line, before), is_no_wider(tightest, line), is_no_wider(line, tightest)
  claim is_final(line, after)
}

proof fn tightest_becomes_final(
  line: ExactLine,
  before: Map<Sizing, Twins>,
  after: Map<Sizing, Twins>,
) {
  require is_held_by(line, line.children.size, before, after)
  require can_settle(line, before), is_up_to_date(line, before), is_no_wider(line, line)
  claim is_final(line, after)

  prove every i, child in line.children {
    if line.held[i] is none and line.has_spare() {
      line.width(i).equals(Fraction.whole(child.largest()))
    }
  }
}

spec fn is_fitted_again(before: ExactLine, after: ExactLine, twins: Map<Sizing, Twins>) -> Bool {
  after.children == before.children
    and after.room == before.room
    and every i, child in after.children {
      twins.get(child) is some(others) and after.held[i] == others.held
    }
}

proof fn refitted_can_settle(before: ExactLine, after: ExactLine, twins: Map<Sizing, Twins>) {
  require can_settle(before, twins), is_fitted_again(before, after, twins)
  claim exact_lines.is_refitted(before, after)
  claim can_settle(after, twins) and is_up_to_date(after, twins)

  exact_lines.refitting_adds_no_overflow(before, after)
}

proof fn refitted_is_no_narrower(
  finished: ExactLine,
  before: ExactLine,
  after: ExactLine,
  twins: Map<Sizing, Twins>,
) {
  require can_settle(before, twins), is_fitted_again(before, after, twins)
  require is_final(finished, twins), is_no_wider(finished, before)
  claim is_no_wider(finished, after)

  refitted_can_settle(before, after, twins)
  prove every j, held in after.held {
    if held is none { before.width(j).is_at_most(after.width(j)) }
  } by {
    exact_lines.refitting_widens_the_rest(before, after, j)
  }
}

spec fn count_stale(pending: [Frozen<Pending>], twins: Map<Sizing, Twins>) -> Int {
  opaque

  claim result >= 0

  pending.count(item => not is_up_to_date(item.line, twins))
}

// Swapping the last pending line for its refitted self leaves fewer that are out of date.
proof fn refitting_makes_progress(
  before: [Frozen<Pending>],
  refitted: Frozen<Pending>,
  after: [Frozen<Pending>],
  twins: Map<Sizing, Twins>,
) {
  require before.size > 0, not is_up_to_date(before[before.size - 1].line, twins)
  require is_up_to_date(refitted.line, twins)
  require is_permutation(after, before[..before.size - 1] + [refitted])
  claim after.size == before.size and count_stale(after, twins) < count_stale(before, twins)
}

proof fn unheld_has_own_share(line: Line, child: Sizing, twins: Map<Sizing, Twins>) {
  require is_rounded(line), is_within_limits(line), can_settle(line.exact, twins)
  require twins.get(child) is some(others) and others.held is none
  claim has_own_share(line, child)

  prove every i, other in line.children {
    if other == child {
      follows_rate(child, line.widths[i], line.exact.rate)
        and (line.spare == 0 or line.widths[i] == child.largest())
    }
  } by {
    lines.rounding_follows_rate(child, line.widths[i], line.exact.width(i), line.exact.rate)
  }
}

spec fn is_set(fitted: [Line?], twin: Sizing) -> Bool {
  any entry in fitted { entry is some(line) and sets_width(line, twin) }
}

// Each line is either pending or finished, and has its own children and room.
spec fn has_each_line(
  groups: [List<Sizing>],
  gap: Int,
  width: Int,
  pending: [Frozen<Pending>],
  fitted: [Line?],
) -> Bool {
  fitted.size == groups.size
    and (every item in pending {
      groups.get(item.at) == item.line.children
        and item.line.room == room_for(item.line.children, gap, width)
    })
    and every i, entry in fitted {
      pending.count(item => item.at == i) == (if entry is none { 1 } else { 0 })
        and if entry is some(line) { line.children == groups[i] and is_sound(line, gap, width) }
    }
}

spec fn widths_agree(
  pending: [Frozen<Pending>],
  fitted: [Line?],
  twins: Map<Sizing, Twins>,
) -> Bool {
  (every item in pending { can_settle(item.line, twins) }) and every entry in fitted {
    if entry is some(line) {
      is_final(line.exact, twins)
        and (every item in pending { is_no_wider(line.exact, item.line) })
        and every other in fitted {
          if other is some(finished) { is_no_wider(line.exact, finished.exact) }
        }
    }
  }
}

// A twin is only ever held by a line that's full and finished.
spec fn is_held_fairly(groups: [List<Sizing>], fitted: [Line?], twins: Map<Sizing, Twins>) -> Bool {
  (every child: Sizing {
    if twins.get(child) is some(others) and others.held is not none { is_set(fitted, child) }
  })
    and every entry in fitted {
      if entry is some(line) {
        every child in line.children {
          has_own_share(line, child) or (is_split(groups, child) and is_set(fitted, child))
        }
      }
    }
}

proof fn finishing_keeps_agreement(
  line: Line,
  at: Int,
  pending: [Frozen<Pending>],
  fitted: [Line?],
  before: Map<Sizing, Twins>,
  after: Map<Sizing, Twins>,
) {
  spec tightest = line.exact

  require 0 <= at < fitted.size, widths_agree(pending, fitted, before)
  require can_settle(tightest, before), is_up_to_date(tightest, before)
  require every entry in fitted {
    if entry is some(other) { is_no_wider(other.exact, tightest) }
  }

  require every item in pending { tightest.rate.is_at_most(item.line.rate) }
  require is_held_by(tightest, tightest.children.size, before, after)

  claim widths_agree(pending, fitted.with_item_at(at, line), after)

  tightest_is_no_wider(tightest, tightest, before)
  tightest_becomes_final(tightest, before, after)
  prove every item in pending {
    is_no_wider(tightest, item.line) and can_settle(item.line, after)
  } by {
    // What the tightest line holds is no more than a pending line has.
    tightest_is_no_wider(tightest, item.line, before)
    pending_can_still_settle(tightest, item.line, before, after)
  }

  prove every entry in fitted {
    if entry is some(other) {
      is_no_wider(tightest, other.exact) and is_final(other.exact, after)
    }
  } by {
    if entry is some(other) { finished_stays_final(tightest, other.exact, before, after) }
  }
}

proof fn finishing_holds_fairly(
  line: Line,
  at: Int,
  groups: [List<Sizing>],
  fitted: [Line?],
  before: Map<Sizing, Twins>,
  after: Map<Sizing, Twins>,
) {
  require fitted.size == groups.size,
    0 <= at < fitted.size,
    fitted[at] is none,
    line.children == groups[at]
  require every i, entry in fitted {
    if entry is some(other) { other.children == groups[i] }
  }

  require is_rounded(line), is_within_limits(line), can_settle(line.exact, before)
  require is_held_fairly(groups, fitted, before),
    is_held_by(line.exact, line.children.size, before, after)

  spec next = fitted.with_item_at(at, line)
  claim is_held_fairly(groups, next, after)

  prove every i, entry in fitted {
    every child: Sizing {
      if entry is some(other) and sets_width(other, child) {
        is_set(next, child) and if line.children.has(child) { is_split(groups, child) }
      }
    }
  } by {
    prove next[i] == entry
  }

  prove every child in line.children {
    if before.get(child) is some(others) and others.held is none {
      has_own_share(line, child) and if line.spare == 0 { is_set(next, child) }
    }
  } by {
    unheld_has_own_share(line, child, before)
  }
}

proof fn equal_twins_match(a: Line, b: Line) {
  require is_rounded(a), is_rounded(b), is_no_wider(a.exact, b.exact), is_no_wider(b.exact, a.exact)
  claim twins_are_equal(a.exact, b.exact)
  claim lines.twins_match(a, b)

  prove every i, child in a.children {
    every j, other in b.children {
      if child == other { -1 <= a.widths[i] - b.widths[j] <= 1 }
    }
  } by {
    lines.rounding_keeps_close(a.widths[i], a.exact.width(i), b.widths[j], b.exact.width(j))
  }
}

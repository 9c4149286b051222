// A slow model of the widths on a row's lines, in exact fractions. It shares no arithmetic with the
// program.
import big { Integer }
import ./sizings { Sizing }

data Ratio { top: Integer, bottom: Integer }

fn whole(n: Int) -> Ratio {
  Ratio { top: Integer.from_int(n), bottom: Integer.from_int(1) }
}

fn quotient(a: Integer, b: Integer) -> Integer {
  a.div_rem_floor(b)?.quotient else panic("divided by 0")
}

fn Ratio.plus(self, other: Ratio) -> Ratio {
  top = @top.mul(other.bottom).add(other.top.mul(@bottom))
  bottom = @bottom.mul(other.bottom)
  common = top.magnitude.gcd(bottom.magnitude).to_integer()
  Ratio { top: quotient(top, common), bottom: quotient(bottom, common) }
}

fn Ratio.times(self, n: Int) -> Ratio { Ratio { top: @top.mul_int(n), bottom: @bottom } }
fn Ratio.over(self, n: Size) -> Ratio { Ratio { top: @top, bottom: @bottom.mul_int(n) } }
fn Ratio.minus(self, other: Ratio) -> Ratio { @plus(other.times(-1)) }
fn Ratio.floor(self) -> Int { quotient(@top, @bottom).to_int() else panic("too large") }
fn Ratio.ceiling(self) -> Int { -@times(-1).floor() }

fn Ratio.is_below(self, other: Ratio) -> Bool {
  @top.mul(other.bottom).compare(other.top.mul(@bottom)) < 0
}

// A rate is in pixels for each unit of weight, and is negative for shrinking. This is the weight
// just above that rate.
fn weight_at(child: Sizing, rate: Ratio) -> Int {
  if rate.top.negative { child.shrink } else { child.grow }
}

fn unlimited_width(child: Sizing, rate: Ratio) -> Ratio {
  stretch = rate.times(weight_at(child, rate))
  Ratio { ..stretch, top: stretch.top.add(rate.bottom.mul_int(child.basis)) }
}

fn width_at(child: Sizing, rate: Ratio) -> Ratio {
  width = unlimited_width(child, rate)
  if width.is_below(whole(child.min)) { return whole(child.min) }
  if width.is_below(whole(child.max)) { width } else { whole(child.max) }
}

data Group { children: List<Sizing>, room: Int }

fn Group.room_left(self, rate: Ratio, stopped: Map<Sizing, Ratio>) -> Ratio {
  var left = whole(@room)
  for child in @children {
    left = left.minus(stopped.get(child) else width_at(child, rate))
  }

  left
}

// The rate at which the line has no room left, or none if it always has some.
fn Group.full_at(self, stopped: Map<Sizing, Ratio>) -> Ratio? {
  moving = @children.filter(child => not stopped.has(child))

  // Between two of these rates, each child widens steadily or not at all.
  var bends: List<Ratio> = [whole(0)]
  for child in Set.of(moving) {
    if child.shrink > 0 {
      bends.push(whole(child.min - child.basis).over(child.shrink))
    }

    if child.grow > 0 { bends.push(whole(child.max - child.basis).over(child.grow)) }
  }

  bends.sort_with((a, b) => a.is_below(b))
  first_full = try bends.find_where(rate => @room_left(rate, stopped).top.sign() <= 0)
  if first_full == 0 { return bends[0] }

  start = bends[first_full - 1]
  slope = moving.sum(child => {
    width = unlimited_width(child, start)
    is_free = not width.is_below(whole(child.min)) and width.is_below(whole(child.max))
    if is_free { weight_at(child, start) } else { 0 }
  })

  start.plus(@room_left(start, stopped).over(slope))
}

// All the children widen at one rate. When a line fills up, its children stop, and so do their
// identical siblings on every other line.
fn exact_widths(groups: [Group]) -> Map<Sizing, Ratio> {
  var stopped = Map<Sizing, Ratio>()
  loop {
    unfinished = groups.filter(group => group.children.any(child => not stopped.has(child)))
    var filling = unfinished.filter_map(group => (try group.full_at(stopped), group.children))
    filling.sort_with((a, b) => a.0.is_below(b.0))
    (rate, children) = filling.first() else break
    for child in children {
      if not stopped.has(child) { stopped[child] = width_at(child, rate) }
    }
  }

  for child in groups.flat_map(group => group.children) {
    if not stopped.has(child) {
      stopped[child] = whole(if child.grow > 0 { child.max } else { child.basis })
    }
  }

  stopped
}

fn Group.rounded(self, exact: Map<Sizing, Ratio>) -> List<Int> {
  left = @room_left(whole(0), exact)
  if left.top.sign() > 0 { return @children.map(child => exact[child].floor()) }

  half = whole(1).over(2)
  is_shrunk = whole(@room).minus(left).is_below(whole(@children.sum(child => child.basis)))
  var widths = List<Int>(), edge = whole(0)
  for child in @children {
    edge = edge.plus(exact[child])
    nearest = if is_shrunk { edge.minus(half).ceiling() } else { edge.plus(half).floor() }
    widths.push(nearest - widths.sum())
  }

  widths
}

// The widths in whole pixels, given the children on each line.
pub fn expected_widths(children: [List<Sizing>], gap: Int, width: Int) -> List<List<Int>> {
  groups = children.map(line => Group { children: line, room: width - gap * max(line.size - 1, 0) })
  exact = exact_widths(groups)
  groups.map(group => group.rounded(exact))
}

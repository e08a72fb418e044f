// Draws awkward floats and sets for the other tests. It works on bits, and not on the package's
// ranks, so that the two can't share a mistake.
import floatset { FloatSet }
import random { Rng }

// A set, with a list of its members. For a small set, the list has them all.
pub data Sample<T: Float + Ordered> { set: FloatSet<T>, members: List<T> }

pub fn is_same<T: Float + Ordered>(a: T, b: T) -> Bool {
  (a.is_nan() and b.is_nan()) or F64(a).bits() == F64(b).bits()
}

pub fn is_listed<T: Float + Ordered>(x: T, values: [T]) -> Bool { values.any(y => is_same(x, y)) }

pub fn special_values<T: Float + Ordered>() -> List<T> {
  [-T.infinity(), -T(0.0), T(0.0), T.infinity(), T.nan()]
}

// The float after x. -0.0 is followed by 0.0, and infinity and NaN stay as they are.
pub fn after<T: Float + Ordered>(x: T) -> T {
  if is_same(x, -T(0.0)) { T(0.0) } else { x.nextafter(T.infinity()) }
}

pub fn before<T: Float + Ordered>(x: T) -> T { -after(-x) }

// Places where the spacing of floats changes, or where a result starts to overflow or underflow.
fn landmarks<T: Float + Ordered>() -> List<T> {
  (tiny, huge, epsilon) = (T.smallest_normal(), T.max_value(), T.epsilon())
  [
    T(0.0),
    tiny,
    tiny * 2.0,
    (tiny * epsilon).sqrt(),
    T(F64(F32.smallest_normal() * F32.epsilon()) / 2.0),
    epsilon / 2.0,
    epsilon,
    T(0.1),
    T(0.5),
    T(1.0),
    T(1.5),
    T(2.0),
    T(2.5),
    T(3.0),
    0.5 / epsilon,
    1.0 / epsilon,
    2.0 / epsilon,
    T(F64(F32.max_value()) + 1.0.ldexp(103)),
    huge.sqrt(),
    huge * epsilon / 4.0,
    huge / 2.0,
    huge,
    T.infinity(),
  ]
}

// Draws a float other than NaN, usually within a few steps of a landmark.
pub fn draw_number<T: Float + Ordered>(edit rng: Rng) -> T {
  marks = landmarks<T>()
  largest_exponent = T.max_value().frexp().1
  var x = match rng.below(6) {
    0 => T(1.0 + rng.float()).ldexp(rng.below(2 * largest_exponent) - largest_exponent)
    1 => T(1 + rng.below(16)).ldexp(rng.below(120) - 60)
    else => marks[rng.below(marks.size)]
  }

  if rng.below(2) == 0 { x = -x }
  for _ in 0..rng.below(5) {
    x = if rng.below(2) == 0 { before(x) } else { after(x) }
  }

  x
}

// Draws up to three short runs of neighbouring floats, and sometimes NaN.
pub fn draw_small<T: Float + Ordered>(edit rng: Rng) -> Sample<T> {
  var members = List<T>()
  for _ in 0..rng.below(4) {
    members.append(run_from(draw_number<T>(edit rng), 1 + rng.below(6)))
  }

  if rng.below(5) == 0 { members.push(T.nan()) }
  Sample { set: FloatSet.of(members), members }
}

pub fn run_from<T: Float + Ordered>(start: T, size: Int) -> List<T> {
  var run: List<T> = [start]
  while run.size < size { run.push(after(run[run.size - 1])) }
  run
}

// Draws one or two ranges of any width, and lists some members from their ends and their insides.
pub fn draw_wide<T: Float + Ordered>(edit rng: Rng) -> Sample<T> {
  var set = FloatSet<T>.empty(), members = List<T>()
  for _ in 0..1 + rng.below(2) {
    (a, b) = (draw_number<T>(edit rng), draw_number<T>(edit rng))
    (low, high) = (min(a, b), max(a, b))
    set = set.union(FloatSet.between(low, high) catch _ { panic("the ends are in order") })

    var candidates = special_values<T>() + [low, high, after(low), before(high)]
    for _ in 0..8 { candidates.push(draw_number<T>(edit rng)) }
    members.append(candidates.filter(x => is_inside(x, low, high)))
  }

  Sample { set, members }
}

fn is_inside<T: Float + Ordered>(x: T, low: T, high: T) -> Bool {
  not x.is_nan() and is_same(max(x, low), x) and is_same(min(x, high), x)
}

// The members that a set promises are really possible: its ranges' ends, and its special values.
pub fn promised<T: Float + Ordered>(set: FloatSet<T>) -> List<T> {
  var values = special_values<T>().filter(x => set.has(x))
  for range in set.ranges() { values.extend([range.low, range.high]) }
  values
}

// Expects a set to have all the values that are possible, and to promise no others.
pub fn expect_tight<T: Float + Ordered>(set: FloatSet<T>, possible: [T]) {
  for x in possible { expect set.has(x) }
  for x in promised(set) { expect is_listed(x, possible) }
}

// The members of a wide set at which an operation can reach an extreme or a special value. Those
// are at or next to a special value, or an end of a range of either operand, with either sign.
pub fn critical_members<T: Float + Ordered>(set: FloatSet<T>, other: FloatSet<T>) -> List<T> {
  var members = List<T>()
  for end in special_values<T>() + promised(set) + promised(other) {
    for x in [end, -end].flat_map(middle => [before(middle), middle, after(middle)]) {
      if set.has(x) and not is_listed(x, members) { members.push(x) }
    }
  }

  members
}

// Each range of a set as a set by itself, and the same for NaN.
pub fn parts_of<T: Float + Ordered>(set: FloatSet<T>) -> List<FloatSet<T>> {
  var parts = set.ranges().map(range => {
    FloatSet.between(range.low, range.high) catch _ { panic("the ends are in order") }
  })

  if set.has_nan() { parts.push(FloatSet.of([T.nan()])) }
  parts
}

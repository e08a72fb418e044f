// A part of the allowed inputs, and where to split it.
import ../core/ranks { value_at }
import ../core/spans { Rank, Span }
import ../floatset { FloatSet }

// It has a set for each input, and none is empty.
pub data Part<T: Float + Ordered> { sets: List<FloatSet<T>> }

pub fn Part.least(self) -> List<T> { @sets.map(set => value_at<T>(extent(set).low)) }

// The inputs that have more than one value.
pub fn Part.open_inputs(self) -> List<Size> {
  var inputs = List<Size>()
  for input, set in @sets {
    if extent(set).low < extent(set).high { inputs.push(input) }
  }

  inputs
}

// Splits an open input. Neither half is empty, so n points can only make 2n - 1 parts.
pub fn Part.halves(self, input: Size) -> (Part<T>, Part<T>) {
  (below, above) = @sets[input].cut_after(middle(extent(@sets[input])))
  var lower = self, upper = self
  lower.sets[input] = below
  upper.sets[input] = above
  (lower, upper)
}

// The span from a set's first member to its last.
fn extent<T: Float + Ordered>(set: FloatSet<T>) -> Span {
  spans = set.members.spans
  Span { low: spans[0].low, high: spans[spans.size - 1].high }
}

fn middle(span: Span) -> Rank { Int((i128(span.low) + span.high) >> 1) }

// The free time in a row of spans, as they grow into it.

import ./span { Span, Time }

pub type FreeTime {
  // What's left between each span and the next.
  amounts: List<Time>,
  // Where to look next once an amount has run out. All those in between have run out too. Without
  // this, each of a million spans could walk the whole row to reach the free time at its end.
  skips: List<Size>,
}

pub fn FreeTime.new(spans: [Span], wall: Time) -> FreeTime {
  amounts =
    List.filled_by(spans.size, i => Time((spans.get(i + 1)?.start else wall) - spans[i].gap_end()))
  FreeTime { amounts, skips: List.filled_by(spans.size, i => Size(i + 1)) }
}

// Takes up to `wanted` from the free time after the span at `index`, and returns how much it got.
// It takes the nearest first, since every span that could use that can also use what's further on.
pub fn FreeTime.take_after(edit self, index: Size, wanted: Time) -> Time {
  var left = wanted, at = index
  while at < @amounts.size and @amounts[at] < left {
    left -= @amounts[at]
    @amounts[at] = 0
    at = @skips[at]
  }

  @skip_to(index, at)
  if at == @amounts.size { return wanted - left }
  @amounts[at] -= left
  wanted
}

// Points each place on the way from `from` straight at `to`.
fn FreeTime.skip_to(edit self, from: Size, to: Size) {
  var at = from
  while at < to { at = replace(edit @skips[at], to) }
}

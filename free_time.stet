// The free time in a row of spans, as they grow into it.

import ./row { lies_before, next_start, time_taken }
import ./span { Span, Time }

pub type FreeTime {
  // What's left between each span and the next.
  pub readonly amounts: List<Time>,
  // Where to look next once an amount has run out. All those in between have run out too. Without
  // this, each of a million spans could walk the whole row to reach the free time at its end.
  skips: List<Size>,
}
  claim @skips.size == @amounts.size
  claim every i, skip in @skips {
    i < skip <= @amounts.size and every j in i + 1..skip { @amounts[j] == 0 }
  }

// All the free time after the span at `index`.
pub spec fn FreeTime.after(self, index: Int) -> Int {
  if 0 <= index <= @amounts.size { @amounts[index..].sum() } else { 0 }
}

pub fn FreeTime.new(spans: [Span], wall: Time) -> FreeTime {
  proved require lies_before(spans, wall)
  claim result.amounts.size == spans.size
  claim every i, span in spans {
    span.start + time_taken(spans[i..]) + result.after(i) == wall
  }

  amounts =
    List.filled_by(spans.size, i => Time((spans.get(i + 1)?.start else wall) - spans[i].gap_end()))
  proof adds_up(spans, amounts, wall)
  FreeTime { amounts, skips: List.filled_by(spans.size, i => Size(i + 1)) }
}

// Takes up to `wanted` from the free time after the span at `index`, and returns how much it got.
// It takes the nearest first, since every span that could use that can also use what's further on.
pub fn FreeTime.take_after(edit self, index: Size, wanted: Time) -> Time {
  proved require index < @amounts.size
  claim result == min(wanted, (old self).after(index))
  claim is_taken_from(old @amounts, @amounts, index, result)

  var left = wanted, at = index
  while at < @amounts.size and @amounts[at] < left {
    invariant index <= at <= @amounts.size and 0 <= left <= wanted

    invariant @amounts.sum() == (old @amounts).sum() - (wanted - left)
    decreases @amounts.size - at

    left -= @amounts[at]
    @amounts[at] = 0
    at = @skips[at]
  }

  prove @amounts[..index] == (old @amounts)[..index]
  prove @amounts[index..at].sum() == 0
  @skip_to(index, at)
  if at == @amounts.size { return wanted - left }
  @amounts[at] -= left
  wanted
}

// Points each place on the way from `from` straight at `to`.
fn FreeTime.skip_to(edit self, from: Size, to: Size) {
  proved require to <= @amounts.size and every i in from..to { @amounts[i] == 0 }
  claim @amounts == old @amounts

  var at = from
  while at < to {
    decreases @amounts.size - at

    at = replace(edit @skips[at], to)
  }
}

// The amounts have lost `total` in all, from `index` on, and the nearest went first.
pub spec fn is_taken_from(before: [Time], after: [Time], index: Int, total: Int) -> Bool {
  after.size == before.size
    and 0 <= index
    and after.sum() == before.sum() - total
    and every i, amount in after {
      amount == before[i]
        or (amount < before[i] and i >= index and every j in index..i { after[j] == 0 })
    }
}

proof fn adds_up(spans: [Span], amounts: [Time], wall: Int) {
  require amounts.size == spans.size
  require every i, span in spans { span.gap_end() + amounts[i] == next_start(spans, i, wall) }
  claim every i, span in spans {
    span.start + time_taken(spans[i..]) + amounts[i..].sum() == wall
  }
}

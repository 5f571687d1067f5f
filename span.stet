// A span of time in an agenda.

// A point in time or an amount of it, in whatever unit the caller counts in. Since none is
// negative, the difference of any two fits in an Int.
pub type Time = Int where it >= 0

pub const end_of_time = Int.max_value()

// A span's start and length in the printed program.
pub data Plan { start: Time, length: Time }

pub data Span {
  start: Time,
  length: Time,
  // How short it may be made. With none, a push never cuts it.
  min_length: Time? = none,
  // The time that has to stay empty between this span and the next.
  gap_after: Time = 0,
  // A pinned span keeps its start.
  is_pinned: Bool = false,
  // Spans with a lower priority are cut first by a push, and regain their time last.
  priority: Int = 0,
  // With none, the span counts as planned where it stands.
  plan: Plan? = none,
}
  where (min_length else length) <= length, "A span can't be shorter than its minimum.",
    gap_after <= end_of_time - start - length, "A span can't end after the largest Int."

pub fn Span.end(self) -> Time { @start + @length }

// The earliest that the next span may start.
pub fn Span.gap_end(self) -> Time { @start + @length + @gap_after }

// How much shorter the span may be made.
pub fn Span.spare(self) -> Time { @length - (@min_length else @length) }

// The two spans differ at most in their starts and lengths.
pub spec fn Span.has_settings_of(self, other: Span) -> Bool {
  @has_limits_of(other) and @plan == other.plan
}

// The two spans differ at most in their starts, lengths and plans.
pub spec fn Span.has_limits_of(self, other: Span) -> Bool {
  @min_length == other.min_length
    and @gap_after == other.gap_after
    and @is_pinned == other.is_pinned
    and @priority == other.priority
}

// Turns time around, so that the code that pushes spans later can also push them earlier.

import ./span { Span, Time, end_of_time }

pub fn mirror(time: Time) -> Time { end_of_time - time }

// Reflects a span together with its gap, so that it takes as much time as before.
pub fn mirror_image(span: Span) -> Span {
  claim is_mirror_of(result, span)

  Span { ..span, start: mirror(span.gap_end()) }
}

pub fn mirrored(spans: [Span]) -> List<Span> {
  claim result.size == spans.size
  claim every i, span in result { is_mirror_of(span, spans[spans.size - 1 - i]) }

  List.filled_by(spans.size, i => mirror_image(spans[spans.size - 1 - i]))
}

pub spec fn is_mirror_of(image: Span, span: Span) -> Bool {
  image.has_settings_of(span)
    and image.length == span.length
    and image.start == end_of_time - span.gap_end()
}

// The warning `is_loose`: an ellipse of a very different width, length or tilt would fit about as
// well, which is to within two standard errors.
part of profile

// Two standard errors, as a rise in chi-squared.
const noticeably_worse = 4.0

// The chords' lengths give the size, and the line through their middles gives the tilt.
pub fn Profile.is_loose(self, line: Line) -> Bool {
  claim result == (@has_loose_size or @has_loose_tilt(line))

  @has_loose_size or @has_loose_tilt(line)
}

// Tests whether the middles gave no plausible slope, or two standard errors of it would slide the
// ellipse's edges along their tracks by over half of the central chord.
fn Profile.has_loose_tilt(self, line: Line) -> Bool {
  half_width = F64(@right - @left) / 2.0
  line.was_too_steep or 2.0 * line.slope_variance.sqrt() * half_width > @central_length / 2.0
}

fn Curve.has_loose_size(self, samples: [Sample], lefts: Span, rights: Span) -> Bool {
  @could_be_wider(samples, lefts, rights)
    or @could_be_narrower(samples, lefts, rights)
    or @could_have_length(0.5 * @central_length(), samples, lefts, rights)
    or @could_have_length(1.5 * @central_length(), samples, lefts, rights)
}

// Tests whether either edge could move out by half of the width, with no miss in its way.
fn Curve.could_be_wider(self, samples: [Sample], lefts: Span, rights: Span) -> Bool {
  half = (@right - @left) / 2
  limit = @chi_squared + noticeably_worse
  (@left - half >= lefts.low
      and best_curve(samples, Span.only(@left - half), rights).chi_squared < limit)
    or (@right + half <= rights.high
      and best_curve(samples, lefts, Span.only(@right + half)).chi_squared < limit)
}

// Tests whether a curve of half the width could fit too. A miss only says where an edge can't be,
// so one that stops an edge doesn't measure it.
fn Curve.could_be_narrower(self, samples: [Sample], lefts: Span, rights: Span) -> Bool {
  width = (@right - @left) / 2
  low = max(lefts.low, rights.low - width)
  high = min(lefts.high, rights.high - width)
  if low > high { return false }  // The chords' tracks span more than that.

  left = cheapest(Span { low, high }, it => curve_between(samples, it, it + width).chi_squared)
  curve_between(samples, left, left + width).chi_squared < @chi_squared + noticeably_worse
}

// Tests whether a curve with this central chord could fit too. It doesn't try edges that are
// further out than `could_be_wider` does, which makes the search finer.
fn Curve.could_have_length(
  self,
  length: F64,
  samples: [Sample],
  lefts: Span,
  rights: Span,
) -> Bool {
  half = (@right - @left) / 2
  near_lefts = Span { low: max(lefts.low, @left - half), high: lefts.high }
  near_rights = Span { low: rights.low, high: min(rights.high, @right + half) }
  (left, right) =
    cheapest_edges(near_lefts, near_rights, (a, b) => chi_squared_at_length(samples, a, b, length))
  chi_squared_at_length(samples, left, right, length) < @chi_squared + noticeably_worse
}

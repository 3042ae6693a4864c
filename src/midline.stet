// Fits a line through the chords' middles, and finds the clocks that seem offset.
//
// The middles of an ellipse's parallel chords lie on one straight line, whose slope gives its tilt.
// An offset clock slides its chord along its track, and so takes that middle off the line.
import math
import ./shadow { Chord }

// A middle disagrees with a line if it's over four standard errors away. This is that, squared.
const disagreement = 16.0

// A line is a rival of the best one if its score is within two standard errors, squared.
const rivalry = 4.0

// A steeper line would make the asteroid over twenty times as long as it is wide.
const max_slope = 10.0

// No bump moves a middle by over this many times the resolution, which is a tenth of the median
// chord.
const max_bump = 10.0

pub data Midline {
  line: Line,
  offset: List<Size>,  // the positions of the chords whose clocks seem offset
  has_strays: Bool,    // whether other middles disagree too, with no telling whose clock is wrong
}

// The line passes through `middle` at `track`, which is where it's best known.
pub data Line {
  track: F64,
  middle: F64,
  slope: F64,
  variance: F64 = 0.0,
  slope_variance: F64 = 0.0,
  was_too_steep: Bool = false,  // whether `slope` stands in for one that's no plausible tilt
}

pub fn Line.middle_at(self, track: F64) -> F64 { @middle + @slope * (track - @track) }

// How far the chord lies ahead of where the line puts it.
pub fn Line.shift(self, chord: Chord) -> F64 { chord.middle - @middle_at(F64(chord.track)) }

// This allows for the line's own error too, which grows away from the chords that it rests on.
fn Line.agrees(self, chord: Chord) -> Bool {
  claim result == is_within_four_errors(self, chord)

  lever = F64(chord.track) - @track
  variance = middle_variance(chord) + @variance + @slope_variance * lever * lever
  shift = @shift(chord)
  shift * shift <= disagreement * variance
}

fn middle_variance(chord: Chord) -> F64 { chord.end_error.powi(2) / 2.0 }

// The rule in NOTES.md, for claims. It shares nothing with `agrees`, so that a change to that test
// can't pass unnoticed.
spec fn is_within_four_errors(line: Line, chord: Chord) -> Bool {
  lever = F64(chord.track) - line.track
  shift = chord.middle - (line.middle + line.slope * lever)
  own_variance = chord.end_error.powi(2) / 2.0
  shift * shift <= 16.0 * (own_variance + line.variance + line.slope_variance * lever * lever)
}

// A clock is only blamed if most of the chords agree on the line, and its own doesn't.
pub spec fn Midline.blames_fairly(self, chords: [Chord]) -> Bool {
  every i in @offset {
    i < chords.size
      and not is_within_four_errors(@line, chords[i])
      and 2 * chords.count(chord => is_within_four_errors(@line, chord)) > chords.size
  }
}

// There's a warning just when some chord is off the line and its clock isn't blamed.
pub spec fn Midline.hides_nothing(self, chords: [Chord]) -> Bool {
  @has_strays == any i in 0..chords.size {
    not @offset.has(i) and not is_within_four_errors(@line, chords[i])
  }
}

// Returns none if the clocks disagree too much to give a line. Tracks that are `resolution` apart
// are distinct, and at least two have to be. Each chord's `end_error` should allow for bumps.
pub fn fit(chords: [Chord], resolution: Int) -> Midline? {
  claim if result is some(found) { found.blames_fairly(chords) and found.hides_nothing(chords) }

  suspects = find_suspects(chords, resolution)
  line = least_squares(without(chords, suspects))
  if 2 * chords.count(chord => line.agrees(chord)) <= chords.size {
    return judge(chords, least_squares(chords), [], resolution)
  }

  offset = suspects.filter(i => not line.agrees(chords[i]))
  judge(chords, line, offset, resolution)
}

// Accepts the line unless it doesn't suit the chords that aren't blamed, and no other comes near.
fn judge(chords: [Chord], line: Line, take offset: List<Size>, resolution: Int) -> Midline? {
  unblamed = without(chords, offset)
  has_strays = unblamed.any(chord => not line.agrees(chord))
  if (has_strays or line.was_too_steep) and disagree_widely(unblamed, resolution) { return none }
  Midline { line, offset, has_strays }
}

// Tests whether every line of a plausible slope misses some middle, by over four of its standard
// errors and the largest bump. Asking this of the fitted line alone wouldn't do, since honest
// errors can pull that one far from the truth. Each pair of middles limits the slope, and there's
// such a line just if one slope suits all of the pairs.
fn disagree_widely(chords: [Chord], resolution: Int) -> Bool {
  leeways =
    chords.map(chord => (disagreement * middle_variance(chord)).sqrt() + max_bump * F64(resolution))
  var least_slope = -max_slope, greatest_slope = max_slope
  for i, a in chords {
    for j, b in chords {
      (rise, leeway) = (b.middle - a.middle, leeways[i] + leeways[j])
      if a.track == b.track and rise > leeway { return true }
      if a.track >= b.track { continue }
      least_slope = max(least_slope, (rise - leeway) / F64(b.track - a.track))
      greatest_slope = min(greatest_slope, (rise + leeway) / F64(b.track - a.track))
    }
  }

  least_slope > greatest_slope
}

// Draws a line through each pair of middles, since a least-squares line would be dragged toward the
// very clocks that it's meant to find. Returns the positions of the chords that lie off the best
// line and off all of its rivals. There are no suspects if every line is too steep.
fn find_suspects(chords: [Chord], resolution: Int) -> List<Size> {
  weights = chords.map(chord => 1.0 / middle_variance(chord))
  var scored = List<(Line, F64)>()
  for a in chords {
    for b in chords {
      if b.track - a.track < resolution { continue }
      slope = (b.middle - a.middle) / F64(b.track - a.track)
      if slope.abs() > max_slope { continue }

      // A chord that's off the line costs the same however far off it is.
      line = Line { track: F64(a.track), middle: a.middle, slope }
      score = math.sum_of_pairs(chords, weights, (chord, weight) => {
        min(weight * line.shift(chord).powi(2), disagreement)
      })

      scored.push((line, score))
    }
  }

  best = scored.map(((_, score)) => score).min() else return []
  scored.retain(((_, score)) => score <= best + rivalry)
  var suspects = List<Size>()
  for i, chord in chords {
    if not scored.any(((line, _)) => line.agrees(chord)) { suspects.push(i) }
  }

  suspects
}

fn least_squares(chords: [Chord]) -> Line {
  weights = chords.map(chord => 1.0 / middle_variance(chord))
  total = math.sum(weights)
  track = math.dot(weights, chords.map(chord => F64(chord.track))) / total
  middle = math.dot(weights, chords.map(chord => chord.middle)) / total

  var spread = 0.0, lean = 0.0
  for i, chord in chords {
    lever = F64(chord.track) - track
    spread += weights[i] * lever * lever
    lean += weights[i] * lever * (chord.middle - middle)
  }

  Line {
    track,
    middle,
    slope: lean / spread,
    variance: 1.0 / total,
    slope_variance: 1.0 / spread,
  }.made_plausible()
}

// Timing errors on close tracks can give any slope. One that's too steep is replaced by the
// gentlest within two standard errors of it, or else by the steepest that's plausible.
fn Line.made_plausible(self) -> Line {
  if @slope.abs() <= max_slope { return self }
  steepness = (@slope.abs() - 2.0 * @slope_variance.sqrt()).clamp(0.0, max_slope)
  Line { ..self, slope: if @slope < 0.0 { -steepness } else { steepness }, was_too_steep: true }
}

fn without(chords: [Chord], positions: [Size]) -> List<Chord> {
  claim every i in 0..chords.size {
    positions.has(i) or any it in result { identical(it, chords[i]) }
  }

  claim every it in result {
    any i in 0..chords.size { not positions.has(i) and identical(it, chords[i]) }
  }

  var kept = List<Chord>()
  for i, chord in chords {
    if not positions.has(i) { kept.push(chord) }
  }

  kept
}

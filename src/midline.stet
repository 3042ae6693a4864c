// Fits a line through the chords' middles, and finds the clocks that seem offset.
//
// The middles of an ellipse's parallel chords lie on one straight line, whose slope gives its tilt.
// An offset clock slides its chord along its track, and so takes that middle off the line.
// juries.stet decides which clocks to flag. Throughout, a chord is known by its position in the
// list that `fit` is given.
part juries, suspects

import math
import ./shadow { Chord }

// A middle is off a line if it's over this many standard errors away.
const max_errors = 4.0
const max_errors_squared = max_errors * max_errors

// A steeper line would make the asteroid over twenty times as long as it is wide.
const max_slope = 10.0

// The furthest that a bump may move a middle, as a multiple of the resolution. That's a hundredth
// of the median chord, so the largest bump is a tenth of it.
const max_bump_in_resolutions = 10.0

pub data Midline {
  line: Line,
  flags: List<Flag>,  // in the order of their chords
  has_strays: Bool,  // whether other middles are off the line, with no telling whose clock is wrong
}

// The chord at `position` in the list seems to have an offset clock. `line` is that of those who
// can tell, and the offset is measured from it.
pub data Flag { position: Size, line: Line }

// Returns none if the clocks disagree too much to give a line. Tracks that are `resolution` apart
// are distinct, and at least two have to be. Each chord's `end_error` should allow for bumps.
pub fn fit(chords: [Chord], resolution: Int) -> Midline? {
  claim if result is some(found) { found.blames_fairly(chords) and found.hides_nothing(chords) }

  verdicts = hear_juries(chords, resolution)
  flags = flag_clocks(chords, verdicts)

  whole_group = verdicts.last() else panic("two tracks are distinct")
  trusted = without(chords, left_out_of_line(flags, whole_group))
  line = least_squares(trusted) else whole_group.line

  found = Midline { line, flags, has_strays: has_strays(line, chords, flags) }
  if found.is_in_doubt() and disagree_widely(trusted, resolution) { none } else { found }
}

// The ellipse's line leaves out whoever the whole group suspects, so a suspect who can't be flagged
// shows as a stray. But rough observers may have shielded a flagged clock from the whole group's
// suspicion. Its verdict is then no guide, and the line leaves out just the flagged.
fn left_out_of_line(flags: [Flag], whole_group: Verdict) -> List<Size> {
  flagged = flags.map(it => it.position)
  is_shielded = flagged.any(position => not whole_group.suspects.has(position))
  if is_shielded { flagged } else { whole_group.suspects }
}

// A stray is a middle that's off the line, and has no flag to explain it.
fn has_strays(line: Line, chords: [Chord], flags: [Flag]) -> Bool {
  without(chords, flags.map(it => it.position)).any(chord => not line.agrees(chord))
}

// Only a line that's in doubt is given up for clocks that disagree.
fn Midline.is_in_doubt(self) -> Bool { @has_strays or @line.was_too_steep }

// Tests whether every line of a plausible slope misses some middle, by over four of its standard
// errors and the largest bump. Asking this of the fitted line alone wouldn't do, since honest
// errors can pull that one far from the truth. Each pair of middles limits the slope, and there's
// such a line just if one slope suits all of the pairs.
fn disagree_widely(chords: [Chord], resolution: Int) -> Bool {
  leeways = chords.map(chord => four_errors(chord) + max_bump_in_resolutions * F64(resolution))
  var least_slope = -max_slope, greatest_slope = max_slope
  for i, a in chords {
    for j, b in chords {
      (rise, leeway) = (b.middle - a.middle, leeways[i] + leeways[j])
      if a.track == b.track and rise > leeway { return true }
      if a.track >= b.track { continue }
      least_slope = max(least_slope, (rise - leeway) / F64(b.track - a.track))
      greatest_slope = min(greatest_slope, (rise + leeway) / F64(b.track - a.track))
    }
  }

  least_slope > greatest_slope
}

fn without(chords: [Chord], positions: [Size]) -> List<Chord> {
  claim every i in 0..chords.size {
    positions.has(i) or any it in result { identical(it, chords[i]) }
  }

  claim every it in result {
    any i in 0..chords.size { not positions.has(i) and identical(it, chords[i]) }
  }

  var kept = List<Chord>()
  for i, chord in chords {
    if not positions.has(i) { kept.push(chord) }
  }

  kept
}

// ## Lines

// The line passes through `middle` at `track`, which is where it's best known.
pub data Line {
  track: F64,
  middle: F64,
  slope: F64,
  variance: F64 = 0.0,
  slope_variance: F64 = 0.0,
  was_too_steep: Bool = false,  // whether `slope` stands in for one that's no plausible tilt
}

pub fn Line.middle_at(self, track: F64) -> F64 { @middle + @slope * (track - @track) }

// How far the chord lies ahead of where the line puts it.
pub fn Line.shift(self, chord: Chord) -> F64 { chord.middle - @middle_at(F64(chord.track)) }

// This allows for the line's own error too, which grows away from the chords that it rests on.
fn Line.agrees(self, chord: Chord) -> Bool {
  claim result == is_within_four_errors(self, chord)

  lever = F64(chord.track) - @track
  variance = middle_variance(chord) + @variance + @slope_variance * lever * lever
  shift = @shift(chord)
  shift * shift <= max_errors_squared * variance
}

fn middle_variance(chord: Chord) -> F64 { chord.end_error.powi(2) / 2.0 }

fn four_errors(chord: Chord) -> F64 { (max_errors_squared * middle_variance(chord)).sqrt() }

// Returns none unless the chords lie on two tracks or more.
fn least_squares(chords: [Chord]) -> Line? {
  if chords.all(chord => chord.track == chords[0].track) { return none }

  weights = chords.map(chord => 1.0 / middle_variance(chord))
  total = math.sum(weights)
  track = math.dot(weights, chords.map(chord => F64(chord.track))) / total
  middle = math.dot(weights, chords.map(chord => chord.middle)) / total

  var spread = 0.0, lean = 0.0
  for i, chord in chords {
    lever = F64(chord.track) - track
    spread += weights[i] * lever * lever
    lean += weights[i] * lever * (chord.middle - middle)
  }

  Line {
    track,
    middle,
    slope: lean / spread,
    variance: 1.0 / total,
    slope_variance: 1.0 / spread,
  }.made_plausible()
}

// Timing errors on close tracks can give any slope. One that's too steep is replaced by the
// gentlest within two standard errors of it, or else by the steepest that's plausible.
fn Line.made_plausible(self) -> Line {
  if @slope.abs() <= max_slope { return self }
  steepness = (@slope.abs() - 2.0 * @slope_variance.sqrt()).clamp(0.0, max_slope)
  Line { ..self, slope: if @slope < 0.0 { -steepness } else { steepness }, was_too_steep: true }
}

// ## The rules, as the claims state them
// These share nothing with the code, so that a change to a test such as `agrees` can't pass
// unnoticed.

spec fn is_within_four_errors(line: Line, chord: Chord) -> Bool {
  lever = F64(chord.track) - line.track
  shift = shift_from(line, chord)
  own_variance = chord.end_error.powi(2) / 2.0
  shift * shift <= 16.0 * (own_variance + line.variance + line.slope_variance * lever * lever)
}

// Rule 7 in NOTES.md. Those who can tell are the ones for whom the accused's shift would be over
// four standard errors. Most of them have to be on the line, and nearer to it than to the accused.
spec fn is_outvoted(line: Line, chords: [Chord], accused: Chord) -> Bool {
  shift = shift_from(line, accused)
  not is_within_four_errors(line, accused)
    and 2 * chords.count(it => {
      is_four_errors_for(it, shift)
        and is_within_four_errors(line, it)
        and shift_from(line, it).abs() < (shift_from(line, it) - shift).abs()
    }) > chords.count(it => is_four_errors_for(it, shift))
}

spec fn is_four_errors_for(chord: Chord, shift: F64) -> Bool {
  shift * shift > 16.0 * (chord.end_error.powi(2) / 2.0)
}

spec fn shift_from(line: Line, chord: Chord) -> F64 {
  chord.middle - (line.middle + line.slope * (F64(chord.track) - line.track))
}

pub spec fn Midline.blames_fairly(self, chords: [Chord]) -> Bool {
  every it in @flags {
    it.position < chords.size and is_outvoted(it.line, chords, chords[it.position])
  }
}

// There's a warning just when some chord is off the line and its clock isn't blamed.
pub spec fn Midline.hides_nothing(self, chords: [Chord]) -> Bool {
  @has_strays == any i in 0..chords.size {
    not @flags.any(it => it.position == i) and not is_within_four_errors(@line, chords[i])
  }
}

// Finds the chords that a jury suspects.
//
// It tries the lines through each pair of middles, since a least-squares line would be dragged
// toward the very clocks that it's meant to find.
part of midline

// A line is a rival of the best one if its score is within two standard errors, squared.
const rival_margin = 4.0

// The lower a line's score, the better it suits the jury.
type Candidate { line: Line, score: F64 }

// The candidates of a jury that grows. Each jury adds to the scores of the last, which saves
// scoring every line afresh.
type Scoreboard {
  resolution: Int,
  jurors: List<Chord> = [],
  weights: List<F64> = [],  // one for each juror
  candidates: List<Candidate> = [],
}

fn Scoreboard.add(edit self, newcomer: Chord) {
  weight = 1.0 / middle_variance(newcomer)
  for edit it in @candidates { it.score += it.line.cost(newcomer, weight) }

  earlier = @jurors.size
  @jurors.push(newcomer)
  @weights.push(weight)
  for other in @jurors[..earlier] {
    line = line_through(other, newcomer, @resolution) else continue
    score = math.sum_of_pairs(@jurors, @weights, (it, its_weight) => line.cost(it, its_weight))
    @candidates.push(Candidate { line, score })
  }
}

// Returns none if the tracks aren't distinct, or the line would be too steep.
fn line_through(a: Chord, b: Chord, resolution: Int) -> Line? {
  if (b.track - a.track).abs() < resolution { return none }
  slope = (b.middle - a.middle) / F64(b.track - a.track)
  if slope.abs() > max_slope { return none }
  Line { track: F64(a.track), middle: a.middle, slope }
}

// A chord that's off the line costs the same however far off it is.
fn Line.cost(self, chord: Chord, weight: F64) -> F64 {
  min(weight * @shift(chord).powi(2), max_errors_squared)
}

// Returns the jurors who lie off the best line and off all of its rivals. Without any line, nobody
// is suspected.
fn find_suspects(jury: [Size], chords: [Chord], candidates: [Candidate]) -> List<Size> {
  best = candidates.min_by(it => it.score) else return []
  rivals = candidates.filter(it => it.score <= best.score + rival_margin)

  // Exact times make thousands of rivals, so this saves trying each on a chord that's far from all.
  // Two lines are furthest apart at the first track or the last.
  tracks = jury.map(it => F64(chords[it].track)).sorted()
  var reach = 0.0
  for track in [tracks[0], tracks[tracks.size - 1]] {
    middle = best.line.middle_at(track)
    for it in rivals {
      reach = max(reach, (it.line.middle_at(track) - middle).abs())
    }
  }

  jury.filter(position => {
    chord = chords[position]
    best.line.shift(chord).abs() > reach + four_errors(chord)
      or not rivals.any(it => it.line.agrees(chord))
  })
}

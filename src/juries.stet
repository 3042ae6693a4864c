// Decides whose clock is wrong, by rule 7 in NOTES.md: a clock is flagged only if most of those who
// are precise enough to tell agree with each other, and not with it.
//
// Who can tell depends on the offset's size, which isn't known until there's a line. So:
// 1. `hear_juries` hears every possible jury: the most precise observers alone, then those and the
//    next, and so on up to everyone. Each gives a line, and the chords that it *suspects*.
// 2. A verdict *blames* a suspect if most of those who can tell are against it. That's rule 7.
// 3. A clock is *flagged* if it's blamed by the jury of just those who can tell, so that rougher
//    observers can neither get it flagged nor shield it.
part of midline

// A line is a rival of the best one if its score is within two standard errors, squared.
const rival_margin = 4.0

// What the `jury_size` most precise chords make of each other. `suspects` has the positions of
// those that `line` leaves out.
type Verdict { jury_size: Size, suspects: List<Size>, line: Line }

fn flag_clocks(chords: [Chord], verdicts: [Verdict]) -> List<Flag> {
  claim every it in result {
    it.position < chords.size and is_outvoted(it.line, chords, chords[it.position])
  }

  var flags = List<Flag>()
  for position in 0..chords.size {
    if line_against(position, chords, verdicts) is some(line) {
      flags.push(Flag { position, line })
    }
  }

  flags
}

// Returns the line that shows the accused's clock to be offset, if there is one.
fn line_against(accused: Size, chords: [Chord], verdicts: [Verdict]) -> Line? {
  claim if result is some(line) { is_outvoted(line, chords, chords[accused]) }

  for verdict in verdicts {
    if not verdict.blames(accused, chords) { continue }

    // This jury has to include all who can tell, and they have to say the same by themselves.
    shift = verdict.line.shift(chords[accused])
    tellers = chords.count(it => can_tell(it, shift))
    if tellers <= verdict.jury_size
        and verdicts.any(it => it.jury_size == tellers and it.blames(accused, chords)) {
      return verdict.line
    }
  }

  none
}

fn can_tell(chord: Chord, shift: F64) -> Bool {
  claim result == is_four_errors_for(chord, shift)

  shift * shift > max_errors_squared * middle_variance(chord)
}

fn Verdict.blames(self, accused: Size, chords: [Chord]) -> Bool {
  claim if result { is_outvoted(@line, chords, chords[accused]) }

  if not @suspects.has(accused) or @line.agrees(chords[accused]) { return false }
  shift = @line.shift(chords[accused])

  // Someone is against the accused if they're on the line, and nearer to it than to the accused.
  against = chords.count(it => {
    can_tell(it, shift)
      and @line.agrees(it)
      and @line.shift(it).abs() < (@line.shift(it) - shift).abs()
  })

  2 * against > chords.count(it => can_tell(it, shift))
}

// The lower a line's score, the better it suits the jury.
type Candidate { line: Line, score: F64 }

// Returns the verdicts from the smallest jury to the largest. Equally precise chords sit together.
//
// Its candidates are the lines through each pair of middles, since a least-squares line would be
// dragged toward the very clocks that it's meant to find. Each jury adds to the scores of the last.
fn hear_juries(chords: [Chord], resolution: Int) -> List<Verdict> {
  seats = List.filled_by(chords.size, it => Size(it)).sorted_by(it => middle_variance(chords[it]))
  in_order = at_positions(chords, seats)
  weights = in_order.map(chord => 1.0 / middle_variance(chord))
  var candidates = List<Candidate>(), verdicts = List<Verdict>()
  for seat, newcomer in in_order {
    jury = in_order[..seat + 1]
    weight = weights[seat]
    for edit it in candidates { it.score += it.line.cost(newcomer, weight) }
    for other in in_order[..seat] {
      line = line_through(other, newcomer, resolution) else continue
      score =
        math.sum_of_pairs(jury, weights[..seat + 1], (it, its_weight) => line.cost(it, its_weight))
      candidates.push(Candidate { line, score })
    }

    if in_order.get(seat + 1) is some(next) and middle_variance(next) == middle_variance(newcomer) {
      continue
    }

    if deliberate(seats[..seat + 1], chords, candidates) is some(verdict) { verdicts.push(verdict) }
  }

  verdicts
}

// Returns none if the tracks aren't distinct, or the line would be too steep.
fn line_through(a: Chord, b: Chord, resolution: Int) -> Line? {
  if (b.track - a.track).abs() < resolution { return none }
  slope = (b.middle - a.middle) / F64(b.track - a.track)
  if slope.abs() > max_slope { return none }
  Line { track: F64(a.track), middle: a.middle, slope }
}

// A chord that's off the line costs the same however far off it is.
fn Line.cost(self, chord: Chord, weight: F64) -> F64 {
  min(weight * @shift(chord).powi(2), max_errors_squared)
}

// Nobody is suspected unless most of the jury are on the line of the rest. A jury on a single track
// has no verdict.
fn deliberate(jury: [Size], chords: [Chord], candidates: [Candidate]) -> Verdict? {
  suspects = find_suspects(jury, chords, candidates)
  rest = at_positions(chords, jury.filter(it => not suspects.has(it)))
  if least_squares(rest) is some(line)
      and 2 * jury.count(it => line.agrees(chords[it])) > jury.size {
    return Verdict { jury_size: jury.size, suspects, line }
  }

  Verdict {
    jury_size: jury.size,
    suspects: [],
    line: try least_squares(at_positions(chords, jury)),
  }
}

fn at_positions(chords: [Chord], positions: [Size]) -> List<Chord> {
  positions.map(it => chords[it])
}

// Returns the jurors who lie off the best line and off all of its rivals. Without any line, nobody
// is suspected.
fn find_suspects(jury: [Size], chords: [Chord], candidates: [Candidate]) -> List<Size> {
  best = candidates.min_by(it => it.score) else return []
  rivals = candidates.filter(it => it.score <= best.score + rival_margin)

  // Exact times make thousands of rivals, so this saves trying each on a chord that's far from all.
  // Two lines are furthest apart at the first track or the last.
  tracks = jury.map(it => F64(chords[it].track)).sorted()
  var reach = 0.0
  for track in [tracks[0], tracks[tracks.size - 1]] {
    middle = best.line.middle_at(track)
    for it in rivals {
      reach = max(reach, (it.line.middle_at(track) - middle).abs())
    }
  }

  jury.filter(position => {
    chord = chords[position]
    best.line.shift(chord).abs() > reach + four_errors(chord)
      or not rivals.any(it => it.line.agrees(chord))
  })
}

// Decides whose clock is wrong, by rule 7 in NOTES.md: a clock is flagged only if most of those who
// are precise enough to tell agree with each other, and not with it.
//
// Who can tell depends on the offset's size, which isn't known until there's a line. So:
// 1. `hear_juries` hears every possible jury: the most precise observers alone, then those and the
//    next, and so on up to everyone. Each gives a line, and the chords that it *suspects*.
// 2. A verdict *blames* a suspect if most of those who can tell are against it. That's rule 7.
// 3. A clock is *flagged* if it's blamed by the jury of just those who can tell, so that rougher
//    observers can neither get it flagged nor shield it.
part of midline

// What the `jury_size` most precise chords make of each other. `suspects` has the positions of
// those that `line` leaves out.
type Verdict { jury_size: Size, suspects: List<Size>, line: Line }

fn flag_clocks(chords: [Chord], verdicts: [Verdict]) -> List<Flag> {
  claim every it in result {
    it.position < chords.size and is_outvoted(it.line, chords, chords[it.position])
  }

  var flags = List<Flag>()
  for position in 0..chords.size {
    if line_against(position, chords, verdicts) is some(line) {
      flags.push(Flag { position, line })
    }
  }

  flags
}

// Returns the line that shows the accused's clock to be offset, if there is one.
fn line_against(accused: Size, chords: [Chord], verdicts: [Verdict]) -> Line? {
  claim if result is some(line) { is_outvoted(line, chords, chords[accused]) }

  for verdict in verdicts {
    if not verdict.blames(accused, chords) { continue }

    // This jury has to include all who can tell, and they have to say the same by themselves.
    shift = verdict.line.shift(chords[accused])
    tellers = chords.count(it => can_tell(it, shift))
    if tellers <= verdict.jury_size
        and verdicts.any(it => it.jury_size == tellers and it.blames(accused, chords)) {
      return verdict.line
    }
  }

  none
}

fn can_tell(chord: Chord, shift: F64) -> Bool {
  claim result == is_four_errors_for(chord, shift)

  shift * shift > max_errors_squared * middle_variance(chord)
}

fn Verdict.blames(self, accused: Size, chords: [Chord]) -> Bool {
  claim if result { is_outvoted(@line, chords, chords[accused]) }

  if not @suspects.has(accused) or @line.agrees(chords[accused]) { return false }
  shift = @line.shift(chords[accused])

  // Someone is against the accused if they're on the line, and nearer to it than to the accused.
  against = chords.count(it => {
    can_tell(it, shift)
      and @line.agrees(it)
      and @line.shift(it).abs() < (@line.shift(it) - shift).abs()
  })

  2 * against > chords.count(it => can_tell(it, shift))
}

// Returns the verdicts from the smallest jury to the largest.
fn hear_juries(chords: [Chord], resolution: Int) -> List<Verdict> {
  var jury = List<Size>(), scoreboard = Scoreboard { resolution }, verdicts = List<Verdict>()
  for newcomers in by_precision(chords) {
    jury.extend(newcomers)
    for position in newcomers { scoreboard.add(chords[position]) }

    suspects = find_suspects(jury, chords, scoreboard.candidates)
    if deliberate(jury, suspects, chords) is some(verdict) { verdicts.push(verdict) }
  }

  verdicts
}

// Returns the chords' positions, from the most precise to the least. Equally precise ones are in
// one group, and join a jury together.
fn by_precision(chords: [Chord]) -> List<List<Size>> {
  positions = List.filled_by(chords.size, it => Size(it))
  in_order = positions.sorted_by(it => middle_variance(chords[it]))
  in_order.chunks_by(it => middle_variance(chords[it])).map(group => copy group)
}

// Nobody is suspected unless most of the jury are on the line of the rest. A jury on a single track
// has no verdict.
fn deliberate(jury: [Size], take suspects: List<Size>, chords: [Chord]) -> Verdict? {
  rest = at_positions(chords, jury.filter(it => not suspects.has(it)))
  if least_squares(rest) is some(line)
      and 2 * jury.count(it => line.agrees(chords[it])) > jury.size {
    return Verdict { jury_size: jury.size, suspects, line }
  }

  Verdict {
    jury_size: jury.size,
    suspects: [],
    line: try least_squares(at_positions(chords, jury)),
  }
}

fn at_positions(chords: [Chord], positions: [Size]) -> List<Chord> {
  positions.map(it => chords[it])
}

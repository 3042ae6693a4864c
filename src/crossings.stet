// What the chords show without any fit: how many different places they cross, and a least size.
import ./shadow { Chord, Track }

// Two tracks are distinct if they're at least this far apart: a hundredth of the median chord, and
// never under a meter. Any closer, and they measure the same place on the asteroid.
pub fn resolution(chords: [Chord]) -> Int {
  require not chords.is_empty()
  claim result >= 1_000

  median = chords.map(chord => chord.length).sorted()[chords.size / 2]
  max(shadow.nearest(median / 100.0), 1_000)
}

pub fn count(chords: [Chord]) -> Size {
  claim result <= chords.size
  claim if not chords.is_empty() {
    (result >= 3) == has_three_apart(chords.map(chord => chord.track), resolution(chords))
  }

  claim if result >= 3 { has_three_apart(chords.map(chord => chord.track), 1_000) }

  if chords.is_empty() { return 0 }
  count_distinct(chords.map(chord => chord.track), resolution(chords))
}

pub spec fn has_three_apart(tracks: [Track], gap: Int) -> Bool {
  any a in tracks {
    any b in tracks {
      any c in tracks { b - a >= gap and c - b >= gap }
    }
  }
}

// Returns the size of the largest set of tracks that are all at least `gap` apart.
fn count_distinct(tracks: [Track], gap: Int) -> Size {
  require gap > 0
  claim result <= tracks.size
  claim (result >= 3) == has_three_apart(tracks, gap)

  in_order = tracks.sorted()
  var kept = List<Track>()
  for done, track in in_order {
    invariant every it in in_order[..done] {
      any start in kept { start <= it < start + gap }
    }

    invariant every it in kept { in_order[..done].has(it) }
    invariant every i in 1..kept.size { kept[i] - kept[i - 1] >= gap }

    if kept.last() is some(last) and track - last < gap { continue }
    kept.push(track)
  }

  kept.size
}

// Returns a distance in meters that the asteroid must at least span, whatever its shape.
//
// Two chords are the parallel sides of a trapezoid, and an offset clock shears it. Its longer
// diagonal is shortest when there's no shear, so that's a safe size for any clocks. A chord that's
// paired with itself gives its own length.
pub fn minimum_size(chords: [Chord]) -> Int {
  claim every a in chords {
    every b in chords { result >= diagonal(a, b) }
  }

  claim result == 0 or any a in chords {
    any b in chords { result == diagonal(a, b) }
  }

  var longest = 0
  for a in chords {
    for b in chords { longest = max(longest, diagonal(a, b)) }
  }

  longest
}

// In meters, rounded down.
fn diagonal(a: Chord, b: Chord) -> Int {
  across = (a.track - b.track).abs() / 1_000
  along = (a.sure_length + b.sure_length) / 2_000
  (across * across + along * along).isqrt()
}

pub spec fn differ_only_in_middles(a: [Chord], b: [Chord]) -> Bool {
  a.size == b.size and every i in 0..a.size {
    a[i].track == b[i].track
      and identical(a[i].length, b[i].length)
      and a[i].sure_length == b[i].sure_length
  }
}

pub proof fn middles_are_ignored(a: [Chord], b: [Chord]) {
  require differ_only_in_middles(a, b)
  claim minimum_size(a) == minimum_size(b)
  claim if count(a) returns first and count(b) returns second { first == second }

  prove a.map(chord => chord.track) == b.map(chord => chord.track)
  prove identical(a.map(chord => chord.length), b.map(chord => chord.length))
}

// The minimum size is never too large. Slide each chord anywhere along its track, so that it begins
// at its place in `starts`. If no two ends are then over `size` meters apart, it's at most `size`.
pub proof fn never_overstated(chords: [Chord], starts: [Int], size: Size) {
  require starts.size == chords.size
  require every i in 0..chords.size {
    every j in 0..chords.size {
      squared(chords[i].track - chords[j].track)
          + squared(starts[i] + chords[i].sure_length - starts[j])
        <= squared(size * 1_000)
    }
  }

  claim minimum_size(chords) <= size

  prove every i in 0..chords.size {
    every j in 0..chords.size { diagonal(chords[i], chords[j]) <= size }
  } by {
    diagonal_fits(chords[i], chords[j], starts[i] - starts[j], size)
  }
}

proof fn diagonal_fits(a: Chord, b: Chord, shear: Int, size: Size) {
  require squared(a.track - b.track) + squared(a.sure_length + shear) <= squared(size * 1_000)
  require squared(b.track - a.track) + squared(b.sure_length - shear) <= squared(size * 1_000)
  claim diagonal(a, b) <= size

  spec across = (a.track - b.track).abs() / 1_000
  spec along = (a.sure_length + b.sure_length) / 2_000
  spec longer = max(a.sure_length + shear, b.sure_length - shear)
  prove 0 <= along * 1_000 <= longer
  prove squared(along * 1_000) <= squared(longer)
  prove squared(across * 1_000) <= squared(a.track - b.track)
  prove squared(across) + squared(along) <= squared(size)
}

spec fn squared(x: Int) -> Int { x * x }

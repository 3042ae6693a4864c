import random

const km = 1_000_000

fn chord(track_km: F64, length_km: F64, error_km: F64 = 0.1) -> Chord {
  Chord {
    track: shadow.nearest(track_km * 1e6),
    middle: 0.0,
    length: length_km * 1e6,
    end_error: error_km * 1e6,
    sure_length: 0,
  }
}

// Exact chords of a circle of radius 50 km, which is centered on track 0.
fn circle(tracks_km: [F64], error_km: F64 = 0.1) -> List<Chord> {
  tracks_km.map(track => chord(track, 2.0 * (2_500.0 - track * track).sqrt(), error_km))
}

fn fitted(chords: [Chord], misses: [Track] = []) -> Profile {
  fit(chords, misses, 1_000.0) else panic("there's no fit")
}

test "three exact chords give the whole circle, even from one side of it" {
  found = fitted(circle(each([-30.0, 0.0, 40.0], [30.0, 40.0, 48.0], [-49.9, -20.0, -10.0])))
  expect (found.left + 50 * km).abs() < 1_000 and (found.right - 50 * km).abs() < 1_000
  expect found.central_length.is_near(100e6, 1_000.0) and not found.has_loose_size
}

test "the nearest miss holds back an edge, and one that's far off or among the chords doesn't" {
  chords = circle([-30.0, 0.0, 40.0])
  expect fitted(chords, [47 * km, 45 * km, 49 * km]).right == 45 * km
  expect fitted(chords, [-41 * km]).left == -41 * km
  for miss in [-60, -30, 10, 40, 60] {
    found = fitted(chords, [miss * km])
    expect (found.left + 50 * km).abs() < 1_000 and (found.right - 50 * km).abs() < 1_000
  }
}

test "chords that don't taper have no outline, until misses close both sides" {
  chords = [chord(-10.0, 80.0), chord(0.0, each(80.0, 70.0)), chord(10.0, 80.0)]
  expect fit(chords, [], 1_000.0) is none
  closed = fitted(chords, [-40 * km, 40 * km])
  expect closed.left == -40 * km and closed.right == 40 * km
}

// The observed size is the longest chord's 80 km, and the outer chords are 10 km from the center.
test "an edge may lie up to ten times the observed size beyond the chords" {
  (half_width_km, is_closed) = each((800.0, true), (820.0, false))
  outer_km = 80.0 * (1.0 - (10.0 / half_width_km).powi(2)).sqrt()
  chords = [chord(-10.0, outer_km), chord(0.0, 80.0), chord(10.0, outer_km)]
  expect (fit(chords, [], 1_000.0) is not none) == is_closed
}

test "one very precise chord on a bump doesn't rule the fit" {
  smooth = circle(List.filled_by(9, i => 10.0 * F64(i) - 40.0), 0.5)
  expect fitted(smooth + [chord(0.0, 90.0, 0.001)]).central_length.is_near(100e6, 3e6)
}

test "a bump moves a short chord's end further, up to five times as far" {
  profile = Profile {
    left: 0,
    right: 1,
    central_length: 100e6,
    roughness: 1.0,
    has_loose_size: false,
  }

  expect [100.0, 50.0, 1.0].map(length => profile.bump_error(chord(0.0, length))) == [1.0, 2.0, 5.0]
}

test "close and imprecise chords give a loose fit, unless misses rule out a wider one" {
  chords = circle([-10.0, 0.0, 10.0], 1.0)
  expect fitted(chords).has_loose_size
  expect not fitted(chords, [-55 * km, 55 * km]).has_loose_size
}

test "of two chords on a track, the one with twice the error has a quarter of the weight" {
  found = fitted(circle([-40.0, 40.0]) + [chord(0.0, 100.2, 1.0), chord(0.0, 99.2, 2.0)])
  expect found.central_length.is_near(100e6, 1_000.0)
}

test "a bump shows as roughness" {
  smooth = circle([-40.0, -20.0, 0.0, 20.0, 40.0])
  expect fitted(smooth).roughness == 1_000.0
  expect 1e6 < fitted(smooth + [chord(10.0, 90.0)]).roughness < 8e6
}

test "the search does as well as trying a whole grid of edges" (seed: u16) {
  var rng = random.new(seed)
  chords = circle(List.filled_by(3 + rng.below(6), _ => rng.float() * 98.0 - 49.0))
    .map(exact => Chord { ..exact, length: exact.length * (0.9 + 0.2 * rng.float()) })
  tracks = chords.map(it => it.track).sorted()
  (first, last) = (tracks[0], tracks[tracks.size - 1])
  samples = weigh(chords, 0.0)
  found = best_curve(
    samples,
    Span { low: first - 2_000 * km, high: first },
    Span { low: last, high: last + 2_000 * km },
  )

  // From 0 to 2,000 km, and finest near the chords.
  overhangs = List.filled_by(41, i => 2_000 * km * i.pow(4) / 40.pow(4))
  for left in overhangs {
    for right in overhangs {
      other = curve_between(samples, first - left, last + right)
      expect found.misfit(samples) <= other.misfit(samples) + 0.01
    }
  }
}

// Returns the shortest and the longest central chord among the curves on a grid of edges that fit
// within two standard errors of `best`. The grid is finest near its edges.
fn lengths_that_fit(samples: [Sample], best: Curve, lefts: Span, rights: Span) -> (F64, F64) {
  limit = best.misfit(samples) + 4.0
  steps = List.filled_by(101, i => 50 * km * (i - 50).pow(3) / 50.pow(3))
  var shortest = F64.infinity(), longest = 0.0
  for left in steps.map(step => (best.left + step).clamp(lefts.low, lefts.high)) {
    for right in steps.map(step => (best.right + step).clamp(rights.low, rights.high)) {
      curve = curve_between(samples, left, right)
      for step in [-1, 1] {
        var percent = 100
        while percent > 0 {
          scaled = Curve { ..curve, k: curve.k * F64(percent) / 100.0 }
          if scaled.misfit(samples) >= limit { break }
          length = scaled.length_at((left + right) / 2)
          (shortest, longest) = (min(shortest, length), max(longest, length))
          percent += step
        }
      }
    }
  }

  (shortest, longest)
}

// Precise observers often stand near the edges, where they fix the width and not the length.
test "a fit that isn't loose rules out half of its length, and half as much again" (seed: u16) {
  var rng = random.new(seed)
  for _ in 0..10 {
    var chords = List<Chord>()
    for i in 0..3 + rng.below(4) {
      is_at_edge = i < 2 and rng.chance(0.8)
      side = if i == 0 { -1.0 } else { 1.0 }
      track = if is_at_edge { side * (49.9 - 8.0 * rng.float()) } else { 98.0 * rng.float() - 49.0 }
      error = 0.1 + rng.float() * if is_at_edge { 2.0 } else { 40.0 }
      length = 2.0 * (2_500.0 - track * track).sqrt() + 1.4 * error * rng.normal()
      chords.push(chord(track, max(length, 0.1), error))
    }

    miss = [51, 60, 200][rng.below(3)] * km
    found = fit(chords, [-miss, miss], 1_000.0) else panic("the misses close both sides")

    // A rougher fit weighs its chords by a roughness that it doesn't publish.
    if found.has_loose_size or found.roughness > 1_000.0 { continue }
    tracks = chords.map(it => it.track).sorted()
    lefts = Span { low: -miss, high: tracks[0] }
    rights = Span { low: tracks[tracks.size - 1], high: miss }
    samples = weigh(chords, found.roughness)
    best = curve_between(samples, found.left, found.right)
    (shortest, longest) = lengths_that_fit(samples, best, lefts, rights)
    expect 0.5 * found.central_length < shortest and longest < 1.5 * found.central_length
  }
}

// Two standard errors of the central chord's length are 2.83 times the error of each end. The
// chords near the edges pin those to within a kilometer.
test "a fit is loose from where two standard errors reach half of its length" {
  (error_km, has_loose_size) = each((17.0, false), (18.5, true))
  expect fitted(circle([-49.9, 49.9]) + circle([0.0], error_km)).has_loose_size == has_loose_size
}

// Fits how the chords' lengths vary across the shadow. This is the half of the ellipse's fit that
// doesn't depend on anyone's clock, and midline.stet is the other half.
//
// However an ellipse is tilted, its chord on track t has the length k √((t - left)(right - t)),
// where `left` and `right` are the tracks that just graze it. For given edges the best k has a
// formula, so the search is only over the two edges, and a miss is simply a limit on one of them.
part looseness

import math
import ./midline { Line }
import ./shadow { Chord, Track }

pub data Profile {
  left: Int,
  right: Int,
  central_length: F64,  // that of the fitted chord through the center
  roughness: F64,  // how far the chords' ends stray from the ellipse, beyond their stated errors
  has_loose_size: Bool,  // whether a very different width or length would fit about as well
}

// How far a bump may be expected to move an end of this chord along its track. A short chord meets
// the limb at a shallow angle, so the same bump moves it further, up to a limit at a bare graze.
pub fn Profile.bump_error(self, chord: Chord) -> F64 {
  @roughness * min(@central_length / chord.length, 5.0)
}

// Tests whether an edge is within a meter of the track. Where the chords say little about an edge,
// rounding can end the search a hair short of the miss that stops it.
pub fn Profile.touches(self, track: Track) -> Bool {
  (@left - track).abs() <= 1_000 or (@right - track).abs() <= 1_000
}

// If the best edge is further than this many times the observed size beyond the chords, they don't
// taper enough to say where the asteroid ends.
const max_overhang = 10

// The edges take in every chord, and pass no miss unless it lies among the chords.
pub spec fn Profile.respects(self, chords: [Chord], misses: [Track]) -> Bool {
  (every chord in chords { @left <= chord.track <= @right }) and every miss in misses {
    if @left < miss < @right {
      chords.any(chord => chord.track <= miss) and chords.any(chord => chord.track >= miss)
    }
  }
}

// Returns none if neither the chords nor a miss closes the outline. The chords have to lie on at
// least three tracks. A miss that lies among them can't be honored, and sets no limit.
pub fn fit(chords: [Chord], misses: [Track], least_roughness: F64) -> Profile? {
  require chords.size >= 3
  claim if result is some(found) { found.respects(chords, misses) }

  crossed = crossed_tracks(chords)
  reach = max_overhang * observed_size(chords, crossed)

  // The search goes twice as far as an edge may lie, so that one that runs away is plain to see.
  (lefts, rights) = room_for_edges(crossed, 2 * reach, misses)
  samples = weigh_for_roughness(chords, least_roughness, lefts, rights)
  curve = best_curve(samples, lefts, rights)
  if crossed.low - curve.left > reach or curve.right - crossed.high > reach { return none }

  Profile {
    left: curve.left,
    right: curve.right,
    central_length: curve.central_length(),
    roughness: curve.roughness(chords, least_roughness),
    has_loose_size: curve.has_loose_size(samples, lefts, rights),
  }
}

fn crossed_tracks(chords: [Chord]) -> Span {
  tracks = chords.map(chord => chord.track)
  Span {
    low: tracks.min() else panic("there are chords"),
    high: tracks.max() else panic("there are chords"),
  }
}

// How far the chords reach across the shadow or along it, whichever is more.
fn observed_size(chords: [Chord], crossed: Span) -> Int {
  longest = chords.map(chord => chord.length).max() else panic("there are chords")
  max(crossed.high - crossed.low, shadow.nearest(longest))
}

// Returns where the left edge may lie, and the right. That's up to `overhang` beyond the crossed
// tracks, but not past a miss.
fn room_for_edges(crossed: Span, overhang: Int, misses: [Track]) -> (Span, Span) {
  claim result.0.high == crossed.low and result.1.low == crossed.high
  claim every it in misses {
    not (result.0.low < it < crossed.low or crossed.high < it < result.1.high)
  }

  (first, last) = (crossed.low, crossed.high)
  var lefts = Span { low: first - overhang, high: first }
  var rights = Span { low: last, high: last + overhang }
  for miss in misses {
    if lefts.low < miss < first { lefts.low = miss }
    if last < miss < rights.high { rights.high = miss }
  }

  (lefts, rights)
}

// This makes a first fit, only to measure the roughness. With that allowed for, the real fit isn't
// ruled by whoever happened to time one bump most precisely.
fn weigh_for_roughness(chords: [Chord], least: F64, lefts: Span, rights: Span) -> List<Sample> {
  trial = best_curve(weigh(chords, least), lefts, rights)
  weigh(chords, trial.roughness(chords, least))
}

// A range of tracks, such as those where an edge may lie.
type Span { low: Int, high: Int } where low <= high

fn Span.only(track: Int) -> Span { Span { low: track, high: track } }

type Sample { track: Track, length: F64, weight: F64 }

fn weigh(chords: [Chord], roughness: F64) -> List<Sample> {
  chords.map(chord => Sample {
    track: chord.track,
    length: chord.length,
    weight: 1.0 / (2.0 * (chord.end_error.powi(2) + roughness.powi(2))),
  })
}

// Between fixed edges, chi-squared is a parabola in `k`. Moving `k` by d from its best value adds
// `stiffness` times d².
type Curve { left: Int, right: Int, k: F64, chi_squared: F64, stiffness: F64 }

fn shape(left: Int, right: Int, track: Int) -> F64 {
  (F64(track - left) * F64(right - track)).sqrt()
}

fn Curve.length_at(self, track: Int) -> F64 { @k * shape(@left, @right, track) }

fn Curve.central_length(self) -> F64 { @length_at((@left + @right) / 2) }

// The weighted least-squares fit that has these edges.
fn curve_between(samples: [Sample], left: Int, right: Int) -> Curve {
  var shapes = 0.0, products = 0.0, lengths = 0.0
  for sample in samples {
    unscaled = shape(left, right, sample.track)
    shapes += sample.weight * unscaled * unscaled
    products += sample.weight * unscaled * sample.length
    lengths += sample.weight * sample.length * sample.length
  }

  k = products / shapes
  Curve { left, right, k, chi_squared: lengths - k * products, stiffness: shapes }
}

// The chi-squared of the curve that has these edges, and a central chord of this length.
fn chi_squared_at_length(samples: [Sample], left: Int, right: Int, central_length: F64) -> F64 {
  best = curve_between(samples, left, right)
  k = 2.0 * central_length / F64(right - left)
  best.chi_squared + best.stiffness * (k - best.k).powi(2)
}

fn best_curve(samples: [Sample], lefts: Span, rights: Span) -> Curve {
  claim lefts.low <= result.left <= lefts.high and rights.low <= result.right <= rights.high

  (left, right) = cheapest_edges(lefts, rights, (a, b) => curve_between(samples, a, b).chi_squared)
  curve_between(samples, left, right)
}

// Each left edge is judged together with the right edge that suits it best.
fn cheapest_edges(lefts: Span, rights: Span, cost: fn(Int, Int) -> F64) -> (Int, Int) {
  left = cheapest(lefts, tried => cost(tried, cheapest(rights, right => cost(tried, right))))
  (left, cheapest(rights, right => cost(left, right)))
}

// Tries evenly spaced tracks, and closes in around the best of them until it has tried every one.
fn cheapest(span: Span, cost: fn(Int) -> F64) -> Int {
  claim span.low <= result <= span.high

  var low = span.low, high = span.high, best = span.low
  while low < high {
    invariant span.low <= low <= best <= high <= span.high

    step = (high - low).ceil_div(8)
    var least = F64.infinity()
    for i in 0..=8 {
      track = min(low + i * step, high)
      value = cost(track)
      if value < least { (best, least) = (track, value) }
    }

    low = max(low, best - step + 1)
    high = min(high, best + step - 1)
  }

  best
}

// Returns about the least roughness that explains the chords' misfit. Even three chords may not
// fit, as when a miss holds back an edge.
fn Curve.roughness(self, chords: [Chord], least: F64) -> F64 {
  var roughness = least
  while @misfits_beyond_errors(weigh(chords, roughness)) { roughness *= 1.1 }
  roughness
}

// Compares chi-squared with the number of chords to spare. A chord that's less precise than the
// best three counts for only a share of one, on both sides. Otherwise its own timing error would
// pass for roughness, which would then cancel the weight of the precise chords.
fn Curve.misfits_beyond_errors(self, samples: [Sample]) -> Bool {
  third_weight = samples.map(sample => sample.weight).sorted()[samples.size - 3]
  var misfit = 0.0, counted = 0.0
  for sample in samples {
    share = min(sample.weight / third_weight, 1.0)
    misfit += share * @misfit([sample])
    counted += share
  }

  misfit > max(counted - 3.0, 1.0)
}

fn Curve.misfit(self, samples: [Sample]) -> F64 {
  math.sum_of(samples, sample => sample.weight * (sample.length - @length_at(sample.track)).powi(2))
}

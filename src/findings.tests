// The tests come after the helpers, under the rule that they check. Numbered rules are in NOTES.md.
import random
import ./report { Report, Sighting }

// ## Reports, and reading the findings

const eastward = Shadow { speed_km_s: 10.0, direction_deg: 90.0 }
const fast = Shadow { speed_km_s: 20.0, direction_deg: 90.0 }

fn named(observer: Str, east_km: F64, north_km: F64, sighting: Sighting) -> NamedReport {
  NamedReport { observer, report: Report { position: Position { east_km, north_km }, sighting } }
}

fn blink(vanished_ms: Int, reappeared_ms: Int, uncertainty_ms: Int = 10) -> Sighting {
  :blink(Blink {
    vanished_at: Moment.from_ms(vanished_ms),
    reappeared_at: Moment.from_ms(reappeared_ms),
    uncertainty_ms,
  })
}

// Each blink is its `north_km`, its two times in ms, and its uncertainty.
fn blinks_at(blinks: [(F64, Int, Int, Int)]) -> List<NamedReport> {
  blinks.map(((north_km, vanished_ms, reappeared_ms, uncertainty_ms)) => {
    named("at {north_km}", 0.0, north_km, blink(vanished_ms, reappeared_ms, uncertainty_ms))
  })
}

// Makes each end of a blink this much later.
fn NamedReport.with_ends_moved(self, vanished_ms: Int, reappeared_ms: Int) -> NamedReport {
  :blink(seen) = @report.sighting else panic("only a blink has times")
  sighting = blink(
    seen.vanished_at.ms() + vanished_ms,
    seen.reappeared_at.ms() + reappeared_ms,
    seen.uncertainty_ms,
  )
  NamedReport { observer: @observer, report: Report { position: @report.position, sighting } }
}

// The same blink, as timed by a clock that's this far ahead.
fn NamedReport.with_clock(self, clock_ms: Int) -> NamedReport {
  @with_ends_moved(clock_ms, clock_ms)
}

fn point(east_km: F64, north_km: F64) -> Point { Point { east_km, north_km } }

fn ellipse_of(reports: [NamedReport]) -> Ellipse {
  from_reports(eastward, reports).ellipse else panic("there's no ellipse")
}

// ## A made-up asteroid
// This works forward, from an ellipse on the map to the times when it covers a place, and shares
// none of the fit's geometry.

// The center is at the map's origin at time 0.
type Asteroid { major_km: F64, minor_km: F64, bearing_deg: F64 }

// Returns the map's vector in the axes that make the asteroid a circle of radius 1.
fn Asteroid.scaled(self, east_km: F64, north_km: F64) -> (F64, F64) {
  (sin, cos) = (@bearing_deg.to_radians().sin(), @bearing_deg.to_radians().cos())
  (
    (east_km * sin + north_km * cos) / (@major_km / 2.0),
    (east_km * cos - north_km * sin) / (@minor_km / 2.0),
  )
}

// Returns the seconds at which the shadow reaches this place and leaves it.
fn Asteroid.covers(self, shadow: Shadow, east_km: F64, north_km: F64) -> (F64, F64)? {
  angle = shadow.direction_deg.to_radians()
  (x, y) = @scaled(east_km, north_km)
  (dx, dy) = @scaled(shadow.speed_km_s * angle.sin(), shadow.speed_km_s * angle.cos())
  (a, b, c) = (dx * dx + dy * dy, x * dx + y * dy, x * x + y * y - 1.0)
  if b * b <= a * c { return none }
  root = (b * b - a * c).sqrt()
  ((b - root) / a, (b + root) / a)
}

fn Asteroid.seen_from(
  self,
  shadow: Shadow,
  east_km: F64,
  north_km: F64,
  uncertainty_ms: Int = 10,
) -> NamedReport {
  sighting: Sighting = match @covers(shadow, east_km, north_km) {
    some((start, end)) => blink(to_ms(start), max(to_ms(end), to_ms(start) + 1), uncertainty_ms)
    none => :miss
  }

  named("at {north_km}", east_km, north_km, sighting)
}

fn to_ms(seconds: F64) -> Int { shadow.nearest(seconds * 1_000.0) }

fn shape_of(ellipse: Ellipse) -> Asteroid {
  Asteroid {
    major_km: ellipse.major_axis_km,
    minor_km: ellipse.minor_axis_km,
    bearing_deg: ellipse.major_axis_bearing_deg,
  }
}

// Most tests that give their own numbers use this one, under the `eastward` shadow.
const ball = Asteroid { major_km: 100.0, minor_km: 100.0, bearing_deg: 0.0 }

fn on_ball(north_km: F64, uncertainty_ms: Int = 10) -> NamedReport {
  ball.seen_from(eastward, 0.0, north_km, uncertainty_ms)
}

fn across_ball(norths_km: [F64]) -> List<NamedReport> { norths_km.map(north => on_ball(north)) }

// ## Drawn nights

fn between(edit rng: random.Rng, low: F64, high: F64) -> F64 { low + (high - low) * rng.float() }

type Night { asteroid: Asteroid, shadow: Shadow, places: List<(F64, F64)> }

// The observers are spread unevenly over most of the shadow's width, and all of them see a blink.
fn random_night(edit rng: random.Rng, observers: Int) -> Night {
  minor_km = between(edit rng, 30.0, 300.0)
  asteroid = Asteroid {
    major_km: minor_km * between(edit rng, 1.2, 2.5),
    minor_km,
    bearing_deg: between(edit rng, 0.0, 180.0),
  }

  shadow = Shadow {
    speed_km_s: between(edit rng, 2.0, 20.0),
    direction_deg: between(edit rng, 0.0, 360.0),
  }

  angle = shadow.direction_deg.to_radians()
  var places = List<(F64, F64)>()
  for i in 0..observers {
    across = 0.9 * minor_km * ((F64(i) + between(edit rng, 0.3, 0.7)) / F64(observers) - 0.5)
    along = between(edit rng, -300.0, 300.0)
    places.push(
      (along * angle.sin() + across * angle.cos(), along * angle.cos() - across * angle.sin())
    )
  }

  Night { asteroid, shadow, places }
}

fn Night.timed_exactly(self) -> List<NamedReport> {
  @places.map(((east, north)) => @asteroid.seen_from(@shadow, east, north))
}

// How far a time is out. `normal` errors are as large as the observer says. The others are up to
// that many times the uncertainty, and often just that much.
type Errors = normal | within(F64)

// Returns an error as a multiple of the uncertainty.
fn Errors.draw(self, edit rng: random.Rng) -> F64 {
  match self {
    :normal => rng.normal()
    :within(limit) => limit * between(edit rng, -2.0, 2.0).clamp(-1.0, 1.0)
  }
}

// Where the errors have a limit, the extra milliseconds keep the rounding from breaking it.
fn Errors.stated_ms(self, uncertainty: F64) -> Int {
  match self {
    :normal => max(to_ms(uncertainty), 1)
    :within(_) => to_ms(uncertainty) + 2
  }
}

// Gives each time a random error. Each observer's uncertainty is a share of the time that the minor
// axis takes to pass. The observers are named by their positions in the list.
fn Night.timed(self, edit rng: random.Rng, errors: Errors, shares: [F64]) -> List<NamedReport> {
  var reports = List<NamedReport>()
  for i, (east, north) in @places {
    (start, end) = @asteroid.covers(@shadow, east, north) else panic("everyone sees a blink")
    uncertainty = shares[i] * @asteroid.minor_km / @shadow.speed_km_s
    vanished_ms = to_ms(start + uncertainty * errors.draw(edit rng))
    reappeared_ms = max(to_ms(end + uncertainty * errors.draw(edit rng)), vanished_ms + 1)
    seen = blink(vanished_ms, reappeared_ms, errors.stated_ms(uncertainty))
    reports.push(named("{i}", east, north, seen))
  }

  reports
}

// Picks one of the choices for each observer.
fn Night.draw_shares(self, edit rng: random.Rng, choices: [F64]) -> List<F64> {
  var shares = List<F64>()
  for _ in @places { shares.push(choices[rng.below(choices.size)]) }
  shares
}

fn Night.misses(self, edit rng: random.Rng) -> List<NamedReport> {
  var reports = List<NamedReport>()
  angle = @shadow.direction_deg.to_radians()
  for side in [-1.0, 1.0] {
    across = side * @asteroid.major_km * between(edit rng, 0.5, 3.0)
    reports.push(named("miss", across * angle.cos(), -across * angle.sin(), :miss))
  }

  reports
}

fn Night.expect_recovered(self, found: Findings) {
  ellipse = found.ellipse else panic("there's no ellipse")
  tolerance = 0.01 * @asteroid.major_km
  expect ellipse.major_axis_km.is_near(@asteroid.major_km, tolerance)
  expect ellipse.minor_axis_km.is_near(@asteroid.minor_km, tolerance)
  expect (ellipse.major_axis_bearing_deg - @asteroid.bearing_deg).to_radians().sin().abs() < 0.02
  expect 0.0 <= ellipse.major_axis_bearing_deg < 180.0
  expect found.minimum_size_km <= @asteroid.major_km

  at = found.reference_time else panic("there's no reference time")
  moved_km = @shadow.speed_km_s * F64(at.ms()) / 1_000.0
  angle = @shadow.direction_deg.to_radians()
  expect ellipse.center.east_km.is_near(moved_km * angle.sin(), tolerance)
  expect ellipse.center.north_km.is_near(moved_km * angle.cos(), tolerance)
}

// How far out the major axis is, as a share of the true one.
fn Night.axis_error(self, reports: [NamedReport]) -> F64 {
  ellipse = from_reports(@shadow, reports).ellipse else panic("there's no ellipse")
  (ellipse.major_axis_km / @asteroid.major_km - 1.0).abs()
}

// ## Chords

test "a chord trails behind its observer, by the shadow's speed times the blink's length" {
  (direction_deg, tail) =
    each((0.0, point(3.0, -16.0)), (90.0, point(-17.0, 4.0)), (210.0, point(13.0, 21.321)))
  shadow = Shadow { speed_km_s: 10.0, direction_deg }
  found = from_reports(shadow, [named("ann", 3.0, 4.0, blink(5_000, 7_000))])
  expect found.reference_time == Moment.from_ms(5_000)
  expect found.chords == [
    ChordOnMap { observer: "ann", length_km: 20.0, vanished: point(3.0, 4.0), reappeared: tail },
  ]
}

test "someone further down the same track sees the same chord later" {
  found = from_reports(eastward, [
    named("ann", 0.0, 4.0, blink(0, 2_000)),
    named("bo", 70.0, 4.0, blink(7_000, 9_000)),
  ])
  expect found.chords.size == 2
  for chord in found.chords {
    expect chord.vanished == point(70.0, 4.0) and chord.reappeared == point(50.0, 4.0)
  }
}

test "without a blink there are no chords" {
  expect from_reports(eastward, []) == Findings { why_no_ellipse: :too_few_crossings }
  expect from_reports(eastward, [named("ann", 0.0, 0.0, each(:miss, :clouded_out))]).chords == []
}

// ## Distinct crossings (rule 6)

test "observers on nearly the same track make one crossing, however far apart they stand" {
  found = from_reports(eastward, [
    named("ann", 0.0, 0.0, blink(0, 9_000)),
    named("bo", 500.0, 0.8, blink(50_000, 59_000)),
  ])
  expect found.distinct_crossings == 1
}

test "tracks are distinct from exactly a hundredth of the median chord, or a meter" {
  (duration_ms, gap_km) = each((9_000, 0.9), (5, 0.001))
  (short_by_km, count) = each((0.0, 3), (0.000_001, 2))
  norths_km = [0.0, gap_km, 2.0 * gap_km - short_by_km]
  found =
    from_reports(eastward, norths_km.map(north => named("ann", 0.0, north, blink(0, duration_ms))))
  expect found.distinct_crossings == count
}

test "with fewer than three distinct crossings there's only a minimum size" {
  found = from_reports(
    eastward,
    across_ball(each([0.0, 60.0, -60.0], [0.0, 30.0, 60.0], [0.0, 30.0, 30.5])),
  )
  expect found.ellipse is none and found.why_no_ellipse == :too_few_crossings
  expect found.minimum_size_km == 99.6
}

// ## The minimum size (rule 6)

test "the minimum size allows for the stated uncertainty" {
  (uncertainty_ms, size_km) = each((10, 19.6), (250, 10.0), (500, 0.0), (5_000, 0.0))
  found = from_reports(eastward, [named("ann", 0.0, 0.0, blink(0, 2_000, uncertainty_ms))])
  expect found.minimum_size_km == size_km
}

test "each end of a lone blink is moved inward by twice its uncertainty" {
  expect from_reports(fast, blinks_at([(0.0, 8_500, 11_500, 500)])).minimum_size_km == 20.0
  expect from_reports(fast, blinks_at([(0.0, 9_250, 10_750, 500)])).minimum_size_km == 0.0
}

test "a wrong clock doesn't change the minimum size" {
  offset = each(0, 700, -3_600_000)
  found = from_reports(eastward, [
    named("ann", 0.0, 0.0, blink(0, 9_040)),
    named("bo", 0.0, 60.0, blink(offset, offset + 7_040)),
  ])
  expect found.minimum_size_km == 100.0 and found.distinct_crossings == 2
}

test "whatever the clocks say, the minimum size lies between the longest chord and the truth" (
  seed: u16,
) {
  var rng = random.new(seed)
  night = random_night(edit rng, 1 + rng.below(6))
  var reports = List<NamedReport>()
  for exact in night.timed_exactly() {
    clock_ms = rng.between(-1_000, 1_000) * [1, 100, 100_000][rng.below(3)]
    reports.push(exact.with_clock(clock_ms))
  }

  // Each of a chord's ends is moved inward by 20 ms, and rounding loses a few meters.
  found = from_reports(night.shadow, reports)
  longest_km = found.chords.map(it => it.length_km).max() else panic("there are blinks")
  sure_km = longest_km - 0.040 * night.shadow.speed_km_s - 0.002
  expect sure_km <= found.minimum_size_km <= night.asteroid.major_km
}

// The ball is 30 km across, so each end of the last blink is 1.5 standard errors out.
test "an honest blink that's too long doesn't put the minimum size above the truth" {
  found = from_reports(fast, blinks_at([
    (-12.0, 9_550, 10_450, 10),
    (12.0, 9_550, 10_450, 10),
    (-9.0, 9_400, 10_600, 10),
    (9.0, 9_400, 10_600, 10),
    (0.0, 8_500, 11_500, 500),
  ]))
  expect found.minimum_size_km == 29.526

  ellipse = found.ellipse else panic("there's no ellipse")
  expect ellipse.major_axis_km == 30.032 and ellipse.minor_axis_km == 29.976
  expect not ellipse.is_loose
}

test "the minimum size isn't above the truth while every time is within twice its uncertainty" (
  seed: u16,
) {
  var rng = random.new(seed), night = random_night(edit rng, 1 + rng.below(12))

  // A ball's chords come nearest to its greatest size.
  if rng.chance(0.5) { night.asteroid.major_km = night.asteroid.minor_km }
  shares = night.draw_shares(edit rng, [0.001, 0.03, 0.3])
  found = from_reports(night.shadow, night.timed(edit rng, :within(2.0), shares))
  expect found.minimum_size_km <= night.asteroid.major_km
}

// README.md gives the rates that these limits allow for, as measured on more events.
test "normal errors seldom put the minimum size above the truth, though more observers add to it" {
  (observers, most_overstated) = each((5, 10), (10, 20), (25, 60))
  var rng = random.new(6), overstated = 0
  night = Night {
    asteroid: Asteroid { major_km: 30.0, minor_km: 30.0, bearing_deg: 0.0 },
    shadow: fast,
    places: List.filled_by(observers, i => (0.0, 24.0 * F64(i) / F64(observers - 1) - 12.0)),
  }

  for _ in 0..1_000 {
    reports = night.timed(edit rng, :normal, List.filled(observers, 0.2 / 1.5))  // 200 ms
    if crossings.minimum_size(chords_of(fast, blinks_in(reports))) > 30_000 { overstated += 1 }
  }

  expect overstated <= most_overstated
}

// ## The ellipse

test "the fit recovers any ellipse, whichever way the shadow moves" (seed: u16) {
  var rng = random.new(seed)
  observers = 3 + rng.below(6)
  night = random_night(edit rng, observers)
  reports = night.timed_exactly()
  found = from_reports(night.shadow, reports)
  night.expect_recovered(found)
  expect found.corrections == []
}

test "chords that don't taper give only a minimum size" {
  reports = [0.0, 10.0, 20.0].map(north => named("ann", 0.0, north, blink(0, 5_000)))
  found = from_reports(eastward, reports)
  expect found.ellipse is none and found.why_no_ellipse == :open_ended
}

// An uncertainty of 500 ms is 5 km, so a chord that's 14 km out is two standard errors out.
test "an imprecise observer's honest error doesn't outweigh the precise ones, or pass for bumps" {
  (north_km, error_ms) = (each(10.0, 45.0), each(700, -700))
  precise = across_ball(each([-40.0, 0.0, 30.0], [-40.0, -20.0, 0.0, 30.0]))
  ellipse = ellipse_of(precise + [on_ball(north_km, 500).with_ends_moved(-error_ms, error_ms)])
  expect ellipse.major_axis_km.is_near(100.0, 1.0) and ellipse.minor_axis_km.is_near(100.0, 1.0)
  expect ellipse.roughness_km <= 0.5  // the least, where the median chord is 100 km
}

test "the same error does show, if its observer claims to be precise" {
  ellipse = ellipse_of(across_ball([-40.0, 0.0, 30.0]) + [on_ball(10.0).with_ends_moved(-700, 700)])
  expect ellipse.major_axis_km > 105.0 and ellipse.roughness_km > 5.0
}

test "imprecise observers don't spoil what the precise ones measured" {
  var rng = random.new(3), with_them = 0.0, without_them = 0.0
  for _ in 0..200 {
    night = random_night(edit rng, 6)
    reports = night.timed(edit rng, :normal, [0.005, 0.1, 0.005, 0.005, 0.1, 0.005])
    with_them += night.axis_error(reports)
    without_them += night.axis_error([0, 2, 3, 5].map(i => reports[i]))
  }

  expect with_them <= 1.1 * without_them
  expect with_them / 200.0 < 0.03
}

// ## Misses and clouds (rules 4 and 5)

test "a miss limits the ellipse, unless it lies outside anyway or among the blinks" {
  (north_km, effect, limit_km) = each(
    (45.0, MissEffect.limits_ellipse, 45.0),
    (55.0, MissEffect.outside, 50.0),
    (10.0, MissEffect.contradicted, 50.0),
    (30.0, MissEffect.contradicted, 50.0),
  )
  found =
    from_reports(eastward, across_ball([-30.0, 0.0, 30.0]) + [named("dee", 9.0, north_km, :miss)])
  expect found.misses == [Miss { observer: "dee", effect }]

  ellipse = found.ellipse else panic("there's no ellipse")
  angle = ellipse.major_axis_bearing_deg.to_radians()
  height = (ellipse.major_axis_km * angle.cos()).hypot(ellipse.minor_axis_km * angle.sin())
  expect (ellipse.center.north_km + height / 2.0).is_near(limit_km, 0.01)
}

test "each of several misses gets its own effect" {
  misses = [
    named("far", 0.0, -70.0, :miss),
    named("near", 0.0, 45.0, :miss),
    named("behind near", 0.0, 47.0, :miss),
    named("among", 0.0, 10.0, :miss),
  ]
  expect from_reports(eastward, misses + across_ball([-30.0, 0.0, 30.0])).misses == [
    Miss { observer: "far", effect: :outside },
    Miss { observer: "near", effect: :limits_ellipse },
    Miss { observer: "behind near", effect: :outside },
    Miss { observer: "among", effect: :contradicted },
  ]
}

// Without the miss, the ellipse reaches past it.
test "a miss that stops a weakly known edge is said to limit the ellipse" {
  found = from_reports(eastward, [
    named("ann", 0.0, -9.04, blink(-4_934, 4_938)),
    named("bo", 0.0, -22.03, blink(-4_464, 4_487)),
    named("cy", 0.0, -10.35, blink(-4_888, 4_902)),
    named("dee", 0.0, 165.0, :miss),
    named("eli", 0.0, -148.0, :miss),
  ])
  expect found.misses.map(it => it.effect) == [:limits_ellipse, :outside]
}

// The seed is fixed, since the published numbers can't decide a miss that's meters from the edge.
test "a miss limits the ellipse just when the ellipse would reach past it otherwise" {
  var rng = random.new(5), limiting = 0
  for _ in 0..2_000 {
    (first_km, side) = (between(edit rng, -40.0, 36.0), [-1.0, 1.0][rng.below(2)])
    var others: List<NamedReport> = [named("far side", 0.0, -60.0 * side, :miss)]
    for i in 0..3 {
      exact = on_ball(first_km + 2.0 * F64(i))
      others.push(exact.with_ends_moved(rng.between(-20, 20), rng.between(-20, 20)))
    }

    north_km = side * between(edit rng, 50.0, 200.0)
    found = from_reports(eastward, [named("ann", 0.0, north_km, :miss)] + others[..])
    would_reach = match from_reports(eastward, others).ellipse {
      some(free) =>
        shape_of(free).covers(eastward, 0.0, north_km - free.center.north_km) is not none
      none => true
    }

    expect found.misses[0].effect == if would_reach { :limits_ellipse } else { :outside }
    if would_reach { limiting += 1 }
  }

  expect limiting >= 200
}

test "the published ellipse never covers someone beyond the blinks who saw a miss" (seed: u16) {
  var rng = random.new(seed)
  night = random_night(edit rng, 7)

  // The two outermost observers say that they saw a miss, though the true ellipse covers them.
  var reports = night.timed_exactly()
  for i in [0, 6] { reports[i].report.sighting = :miss }

  // Shrinking it a little allows for the rounding of its numbers.
  ellipse = from_reports(night.shadow, reports).ellipse else panic("there's no ellipse")
  published = Asteroid {
    major_km: ellipse.major_axis_km * 0.999,
    minor_km: ellipse.minor_axis_km * 0.999,
    bearing_deg: ellipse.major_axis_bearing_deg,
  }

  for i in [0, 6] {
    (east, north) = night.places[i]
    center = ellipse.center
    expect published.covers(night.shadow, east - center.east_km, north - center.north_km) is none
  }
}

test "a clouded-out observer changes nothing, even where a miss would" {
  reports = across_ball([-30.0, 0.0, 30.0])
  clouded = named("dee", 0.0, each(10.0, 45.0), :clouded_out)
  expect from_reports(eastward, [clouded] + reports) == from_reports(eastward, reports)
}

// ## Roughness

test "a smooth, well-covered asteroid has no warnings, and the least roughness" {
  ellipse = ellipse_of(across_ball([-40.0, -30.0, 0.0, 30.0, 40.0]))
  expect not ellipse.is_loose and not ellipse.has_unexplained_offsets
  expect ellipse.roughness_km == 0.4  // 0.5% of the median chord, which is 80 km
}

test "the published roughness is about the size of the bumps, and blames no clock" {
  bump_km = each(1, 3)
  reports = List.filled_by(12, i => {
    outward_ms = 100 * if i % 2 == 0 { bump_km } else { -bump_km }
    on_ball(F64(7 * i) - 38.5).with_ends_moved(-outward_ms, outward_ms)
  })

  // Both ends move together, which changes a length √2 times as much as separate bumps would.
  found = from_reports(eastward, reports)
  roughness_km = found.ellipse?.roughness_km else panic("there's no ellipse")
  expect 1.4 * F64(bump_km) <= roughness_km <= 1.8 * F64(bump_km)
  expect found.corrections == []
}

// The miss squeezes the ellipse until its chord at 30 km is 27 km long, and not 80.
test "three chords that a miss keeps the ellipse from fitting don't pass for smooth" {
  ellipse = ellipse_of(across_ball([-30.0, 0.0, 30.0]) + [named("dee", 0.0, 31.0, :miss)])
  expect ellipse.roughness_km > 20.0
}

test "the published roughness never understates how far the chords are from the ellipse" (
  seed: u16,
) {
  var rng = random.new(seed), reports = List<NamedReport>()
  count = 3 + rng.below(4)
  for i in 0..count {
    half_ms = rng.between(2_000, 5_000)
    reports.push(named("{i}", 0.0, 15.0 * F64(i), blink(-half_ms, half_ms)))
  }

  reports.push(named("south", 0.0, -between(edit rng, 1.0, 60.0), :miss))
  reports.push(named("north", 0.0, 15.0 * F64(count - 1) + between(edit rng, 1.0, 60.0), :miss))

  found = from_reports(eastward, reports)
  ellipse = found.ellipse else panic("the misses close both sides")
  published = shape_of(ellipse)

  // A chord's misfit is shared by its two ends, whose times are each known to 0.1 km.
  var squares = 0.0
  for chord in found.chords {
    (start, end) = published.covers(
      eastward,
      0.0,
      chord.vanished.north_km - ellipse.center.north_km,
    ) else panic("the ellipse takes in every track")
    squares += (chord.length_km - (end - start) * eastward.speed_km_s).powi(2) / 2.0
  }

  expect (squares / F64(count)).sqrt() <= ellipse.roughness_km.hypot(0.1)
}

// ## Loose ellipses

test "chords from the middle alone give a loose ellipse, until misses close in both sides" {
  reports = across_ball([-10.0, 0.0, 10.0])
  expect ellipse_of(reports).is_loose
  expect not ellipse_of(reports + across_ball([-55.0, 55.0])).is_loose
}

// At half of the width, chi-squared is 10.7 for the first chords, and only 2.4 for the second.
test "an ellipse is loose if just one side is left open, or if it could be half as wide" {
  side = each(1.0, -1.0)
  (norths_km, could_be_half) = each(([49.9, 45.0, 40.0], false), ([49.9, 48.0, 45.0], true))
  reports = across_ball(norths_km.map(north => north * side))
  expect ellipse_of(reports).is_loose
  expect ellipse_of(reports + across_ball([-55.0 * side])).is_loose == could_be_half
}

// These times are within about one standard error of the ball's.
test "an ellipse that has only grown until distant misses stopped it is loose" {
  chords = [-10.0, 0.0, 10.0].map(north => named("ann", 0.0, north, blink(-5_000, 5_000, 100)))
  ellipse = ellipse_of(chords + across_ball([-400.0, 400.0]))
  expect ellipse.major_axis_km == 800.0 and ellipse.is_loose
}

// The ball is 30 km across, so the middle chord is 1.8 standard errors too long at 1,000 ms.
test "an ellipse whose length rests on one rough blink is loose" {
  (uncertainty_ms, is_loose) = each((1_000, true), (20, false))
  found = from_reports(fast, blinks_at([
    (-14.0, 9_731, 10_269, 20),
    (14.0, 9_731, 10_269, 20),
    (0.0, 8_000, 12_000, uncertainty_ms),
  ]))
  ellipse = found.ellipse else panic("there's no ellipse")
  expect ellipse.major_axis_km == 80.0 and ellipse.minor_axis_km == 28.257
  expect ellipse.is_loose == is_loose
}

// Errors of one standard error, on tracks a kilometer apart, tilt the ball into a cigar.
test "an ellipse whose chords are too close to give its tilt is loose" {
  chords = [-1, 0, 1].map(north => on_ball(F64(north), 100).with_clock(100 * north))
  ellipse = ellipse_of(chords + across_ball([-51.0, 51.0]))
  expect ellipse.major_axis_km > 160.0 and ellipse.is_loose
}

// Every time is within 250 ms of the 30 km ball's, yet the middles lie on a slope of 12.5.
test "honest errors on close tracks give a loose ellipse" {
  misses = [-20.0, 20.0].map(north => named("miss", 0.0, north, :miss))
  found = from_reports(
    fast,
    misses[..] + blinks_at([
      (-0.4, 9_000, 10_500, 300),
      (0.0, 9_250, 10_750, 300),
      (0.4, 9_500, 11_000, 300),
    ]),
  )
  expect found.why_no_ellipse is none and found.corrections == []

  ellipse = found.ellipse else panic("there's no ellipse")
  expect ellipse.is_loose and not ellipse.has_unexplained_offsets
  expect ellipse.major_axis_km.is_near(40.0, 0.1) and ellipse.minor_axis_km.is_near(30.0, 0.1)
}

// Three to five observers stand in a band that may be a small part of the shadow, and time it with
// honest errors. Someone on each side sees a miss, and may be far away.
fn bunched_night(edit rng: random.Rng) -> (Night, List<NamedReport>) {
  var night = random_night(edit rng, 3 + rng.below(3))
  squeeze = [0.03, 0.1, 0.3, 1.0][rng.below(4)]
  night.places = night.places.map(((east, north)) => (east * squeeze, north * squeeze))

  shares = night.draw_shares(edit rng, [0.001, 0.01, 0.03])
  reports = night.timed(edit rng, :normal, shares) + night.misses(edit rng)
  (night, reports)
}

// The warning is at two standard errors, so a few may slip by. Warning of them all won't do either.
test "wherever the observers stand, an ellipse that isn't loose is within twice the true size" {
  var rng = random.new(4), trusted = 0, wrong = 0
  for _ in 0..1_000 {
    (night, reports) = bunched_night(edit rng)
    ellipse = from_reports(night.shadow, reports).ellipse else continue
    if ellipse.is_loose { continue }
    trusted += 1
    ratios = [
      ellipse.major_axis_km / night.asteroid.major_km,
      ellipse.minor_axis_km / night.asteroid.minor_km,
    ]
    if not ratios.all(it => 0.5 < it < 2.0) { wrong += 1 }
  }

  expect trusted >= 200
  expect 40 * wrong <= trusted
}

// Two precise observers near the edges fix the width, and say little about the length.
test "with a rough observer in the middle, an ellipse that isn't loose is seldom far out" {
  var rng = random.new(7), trusted = 0, wrong = 0
  for _ in 0..1_000 {
    places: List<(F64, F64)> = [(0.0, -47.0), (0.0, between(edit rng, -20.0, 20.0)), (0.0, 47.0)]
    shares = [0.005, [0.01, 0.1, 0.7][rng.below(3)], 0.005]
    reports = Night { asteroid: ball, shadow: eastward, places }.timed(edit rng, :normal, shares)
    ellipse = from_reports(eastward, reports).ellipse else continue
    if ellipse.is_loose { continue }
    trusted += 1
    if ellipse.major_axis_km >= 200.0 or ellipse.minor_axis_km <= 50.0 { wrong += 1 }
  }

  expect trusted >= 200
  expect 40 * wrong <= trusted
}

// ## Flagging a clock (rule 7)

test "an offset clock is flagged with its offset, and doesn't distort the ellipse" (seed: u16) {
  var rng = random.new(seed)
  observers = 4 + rng.below(6)
  night = random_night(edit rng, observers)
  wrong = rng.below(observers)
  crossing_ms = to_ms(night.asteroid.major_km / night.shadow.speed_km_s)
  clock_ms = each(crossing_ms / 8, -crossing_ms, 3_600_000)
  var reports = night.timed_exactly()
  reports[wrong] = reports[wrong].with_clock(clock_ms)

  found = from_reports(night.shadow, reports)
  night.expect_recovered(found)
  expect found.corrections.map(it => it.observer) == [reports[wrong].observer]
  expect (found.corrections[0].clock_offset_ms - clock_ms).abs() <= 3
}

test "each correction goes to its own observer, wherever misses and clouds are listed" (seed: u16) {
  var reports = across_ball([-60.0, -40.0, -20.0, 0.0, 20.0, 40.0, 70.0]) + [
    named("clouded", 0.0, 5.0, :clouded_out),
    named("fast", 0.0, 30.0, blink(-4_000 + 900, 4_000 + 900)),
    named("slow", 0.0, -14.0, blink(-4_800 - 2_000, 4_800 - 2_000)),
  ]
  var rng = random.new(seed)
  rng.shuffle(edit reports)

  corrections = from_reports(eastward, reports).corrections.sorted_by(it => it.clock_offset_ms)
  expect corrections.map(it => it.observer) == ["slow", "fast"]
  expect corrections.map(it => it.clock_offset_ms) == [-2_000, 900]
  expect corrections.map(it => it.corrected_vanished_at.ms()) == [-4_800, -4_000]
}

fn expect_ball_without_warning(found: Findings) {
  ellipse = found.ellipse else panic("there's no ellipse")
  expect ellipse.major_axis_km == 100.0 and ellipse.minor_axis_km == 100.0
  expect not ellipse.is_loose and not ellipse.has_unexplained_offsets
}

fn offsets_in(found: Findings) -> List<(Text, Int)> {
  found.corrections.map(it => (it.observer, it.clock_offset_ms))
}

test "two observers who seal the very same report are each corrected under their own name" {
  (bos_clock_ms, offsets) =
    each<(Int, List<(Text, Int)>)>((1_000, [("ann", 1_000), ("bo", 1_000)]), (0, [("ann", 1_000)]))
  others = blinks_at([
    (-40.0, 7_000, 13_000, 10),
    (-14.0, 5_200, 14_800, 10),
    (14.0, 5_200, 14_800, 10),
    (30.0, 6_000, 14_000, 10),
    (40.0, 7_000, 13_000, 10),
  ])
  found = from_reports(
    eastward,
    others + [
      named("ann", 0.0, 0.0, blink(6_000, 16_000)),
      named("bo", 0.0, 0.0, blink(5_000, 15_000)).with_clock(bos_clock_ms),
    ],
  )
  expect offsets_in(found) == offsets
  expect_ball_without_warning(found)
}

// The middle of a blink has a standard error of 354 ms if each of its times has one of 500 ms.
test "a shift is only flagged if it's beyond the observer's own uncertainty" {
  (clock_ms, uncertainty_ms, is_flagged) =
    each((1_350, 500, false), (1_500, 500, true), (1_350, 10, true))
  shifted = on_ball(10.0, uncertainty_ms).with_clock(clock_ms)
  found = from_reports(eastward, across_ball([-40.0, -20.0, 0.0, 30.0]) + [shifted])
  expect found.corrections.size == if is_flagged { 1 } else { 0 }

  // Flagged or not, it hardly moves the center, which is at the origin at time 0.
  at = found.reference_time else panic("there's no reference time")
  center = found.ellipse?.center else panic("there's no ellipse")
  expect center.east_km.is_near(F64(at.ms()) / 100.0, 0.1)
}

test "a shift that would flag a central chord's clock is taken for a bump on a grazing one" {
  (north_km, is_flagged) = each((10.0, true), (49.0, false))
  shifted = on_ball(north_km).with_clock(300)
  found = from_reports(eastward, across_ball([-40.0, -20.0, 0.0, 20.0, 40.0]) + [shifted])
  expect found.corrections.size == if is_flagged { 1 } else { 0 }
}

// These count rare outcomes, so their seeds are fixed. Four standard errors should flag one honest
// clock in 16,000, and each run of this has about 2,000.
test "honest, noisy clocks go unflagged" {
  choices: List<F64> = each([0.01], [0.03], [0.001, 0.01, 0.05])
  var rng = random.new(1), accused = 0
  for _ in 0..300 {
    night = random_night(edit rng, 4 + rng.below(6))
    shares = night.draw_shares(edit rng, choices)
    found = from_reports(night.shadow, night.timed(edit rng, :normal, shares))
    accused += found.corrections.size
    expect found.why_no_ellipse != :clocks_disagree
    expect found.ellipse?.has_unexplained_offsets != true
  }

  expect accused <= 1
}

test "an offset clock is still found among noisy ones" {
  var rng = random.new(2)
  for _ in 0..100 {
    night = random_night(edit rng, 7)
    var reports = night.timed(edit rng, :normal, List.filled(7, 0.01))
    wrong = rng.below(7)
    :blink(seen) = reports[wrong].report.sighting else panic("everyone sees a blink")
    clock_ms = 20 * seen.uncertainty_ms
    reports[wrong] = reports[wrong].with_clock(clock_ms)

    corrections = from_reports(night.shadow, reports).corrections
    expect corrections.map(it => it.observer) == ["{wrong}"]
    expect (corrections[0].clock_offset_ms - clock_ms).abs() <= 4 * seen.uncertainty_ms
  }
}

// ## Who can tell an offset (rule 7)

// These four have the true times of a 100 km ball that passes at 10 s, but can't tell an offset of
// under 2.8 s.
fn by_eye() -> List<NamedReport> {
  blinks_at([
    (-30.0, 6_000, 14_000, 1_000),
    (30.0, 6_000, 14_000, 1_000),
    (-40.0, 7_000, 13_000, 1_000),
    (40.0, 7_000, 13_000, 1_000),
  ])
}

test "a right clock isn't flagged by two that share an offset, whoever watches by eye" {
  precise =
    blinks_at([(0.0, 5_000, 15_000, 10), (-14.0, 6_200, 15_800, 10), (14.0, 6_200, 15_800, 10)])
  found = from_reports(eastward, precise + each(by_eye(), [])[..])
  expect found.corrections == [] and found.ellipse?.has_unexplained_offsets == true
}

fn expect_only_center_flagged(reports: [NamedReport], clock_ms: Int) {
  found = from_reports(eastward, reports)
  expect offsets_in(found) == [("at 0", clock_ms)]
  expect found.ellipse?.major_axis_km == 100.0 and found.ellipse?.minor_axis_km == 100.0
}

test "those who time by eye don't shield a clock, even if they're many and share its offset" {
  (copies, their_clock_ms) = (each(2, 48), each(0, 1_000))
  var reports = blinks_at([
    (0.0, 6_000, 16_000, 10),
    (-14.0, 5_200, 14_800, 10),
    (14.0, 5_200, 14_800, 10),
    (-30.0, 6_000, 14_000, 10),
    (30.0, 6_000, 14_000, 10),
  ])
  for _ in 0..copies {
    reports.append(by_eye().map(it => it.with_clock(their_clock_ms)))
  }

  expect_only_center_flagged(reports, 1_000)
}

test "those who time by eye do count against a clock that's ten seconds out" {
  precise =
    blinks_at([(0.0, 15_000, 25_000, 10), (-14.0, 5_200, 14_800, 10), (14.0, 5_200, 14_800, 10)])
  expect_only_center_flagged(precise + by_eye()[..], 10_000)
}

test "a precise clock and one by eye are both corrected, each by those who can tell" {
  found = from_reports(eastward, blinks_at([
    (0.0, 6_000, 16_000, 10),
    (-14.0, 5_200, 14_800, 10),
    (14.0, 5_200, 14_800, 10),
    (-30.0, 6_000, 14_000, 10),
    (30.0, 6_000, 14_000, 10),
    (-40.0, 17_000, 23_000, 1_000),
    (40.0, 7_000, 13_000, 1_000),
    (-30.0, 6_000, 14_000, 1_000),
    (30.0, 6_000, 14_000, 1_000),
  ]))
  expect offsets_in(found) == [("at 0", 1_000), ("at -40", 10_000)]
  expect_ball_without_warning(found)
}

test "an offset that those by eye can't quite tell gives a warning, and doesn't cost the ellipse" {
  (clock_ms, wrong) = (100 * each(3..=40), each<List<F64>>([0.0], [-14.0, 14.0]))
  precise = [0.0, -14.0, 14.0].map(north => {
    on_ball(north).with_clock(10_000 + if wrong.has(north) { clock_ms } else { 0 })
  })

  found = from_reports(eastward, precise[..] + by_eye()[..])
  flagged: List<Text> = if clock_ms > 2_830 { wrong.map(north => "at {north}") } else { [] }
  expect found.corrections.map(it => it.observer) == flagged
  expect found.ellipse?.has_unexplained_offsets == flagged.is_empty()
}

// ## Clocks that disagree (rule 14)

test "of three clocks, a small offset gives a warning and a large one gives no ellipse" {
  (clock_ms, has_warning, why) = each<(Int, Bool?, NoOutline?)>(
    (0, false, none),
    (500, true, none),
    (4_000, none, :clocks_disagree),
  )
  found = from_reports(eastward, across_ball([-30.0, 30.0]) + [on_ball(0.0).with_clock(clock_ms)])
  expect found.ellipse?.has_unexplained_offsets == has_warning and found.why_no_ellipse == why
  expect found.corrections == [] and found.minimum_size_km == 99.68
}

test "two clocks against two give no ellipse, and blame nobody" {
  late = [10.0, 30.0].map(north => on_ball(north).with_clock(3_600_000))
  found = from_reports(eastward, across_ball([-30.0, -10.0]) + late[..])
  expect found.ellipse is none and found.why_no_ellipse == :clocks_disagree
  expect found.corrections == [] and found.chords.size == 4
}

test "two precise clocks that are four seconds from two others still disagree" {
  found = from_reports(eastward, blinks_at([
    (-40.0, 7_000, 13_000, 10),
    (-14.0, 10_200, 19_800, 10),
    (14.0, 10_200, 19_800, 10),
    (40.0, 7_000, 13_000, 10),
  ]))
  expect found.why_no_ellipse == :clocks_disagree
}

test "one clock of seven doesn't cost the others their ellipse" {
  clock_ms = 10 * each(0..=100)
  found = from_reports(fast, blinks_at([
    (-12.0, 9_450, 10_350, 100),
    (-9.0, 9_400 + clock_ms, 10_600 + clock_ms, 100),
    (-5.0, 9_393, 10_807, 100),
    (0.0, 9_350, 10_850, 100),
    (5.0, 9_193, 10_607, 100),
    (9.0, 9_350, 10_550, 100),
    (12.0, 9_450, 10_350, 100),
  ]))
  expect found.why_no_ellipse is none

  flagged = found.corrections.map(it => it.observer)
  is_warned = flagged == [] and found.ellipse?.has_unexplained_offsets == true
  if clock_ms >= 500 { expect flagged == ["at -9"] or is_warned }
  if clock_ms >= 600 { expect flagged == ["at -9"] }
}

test "no offset of one clock among seven or more makes the clocks disagree" (seed: u16) {
  var rng = random.new(seed)
  night = random_night(edit rng, 7 + rng.below(4))
  share = [0.01, 0.07, 0.2][rng.below(3)]
  shares = List.filled(night.places.size, share)
  honest = night.timed(edit rng, :within(1.0), shares) + night.misses(edit rng)
  wrong = rng.below(night.places.size)
  uncertainty_ms = to_ms(share * night.asteroid.minor_km / night.shadow.speed_km_s)
  for errors in 2..=12 {
    var reports = copy honest
    reports[wrong] = honest[wrong].with_clock(errors * uncertainty_ms)
    expect from_reports(night.shadow, reports).why_no_ellipse != :clocks_disagree
  }
}

// The observers may stand in a narrow band, and misses close both sides.
test "clocks aren't said to disagree while every time is within its uncertainty" (seed: u16) {
  var rng = random.new(seed)
  for _ in 0..10 {
    var night = random_night(edit rng, [3, 3, 4, 6, 30][rng.below(5)])
    var squeeze = [0.04, 0.1, 1.0][rng.below(3)]
    if rng.chance(0.3) {
      night.asteroid.major_km = night.asteroid.minor_km
      night.asteroid.minor_km /= 20.0
      squeeze /= 20.0
    }

    night.places = night.places.map(((east, north)) => (east * squeeze, north * squeeze))

    choices: List<F64> = [0.001, 0.03, 0.3, 3.0][rng.below(4)..]
    shares = night.draw_shares(edit rng, choices)
    reports = night.timed(edit rng, :within(1.0), shares) + night.misses(edit rng)
    expect from_reports(night.shadow, reports).why_no_ellipse != :clocks_disagree
  }
}

// Two crowds err in opposite ways, so they seem to measure a steep tilt very well.
test "clocks aren't said to disagree when many honest errors lean the same way" {
  (crowd, gap_km, has_distant) = (each(2, 99), each(1.0, 5.0), each(false, true))
  var reports = across_ball([-51.0, 51.0])
  for _ in 0..crowd {
    reports.push(on_ball(-gap_km, 2_000).with_clock(-2_000))
    reports.push(on_ball(gap_km, 2_000).with_clock(2_000))
  }

  reports.push(on_ball(if has_distant { 45.0 } else { 0.0 }, 2_000))
  expect from_reports(eastward, reports).why_no_ellipse is none
}

// ## Odd input

type OddSighting { east: Pick, north: Pick, time: Pick, duration: Pick, error: Pick }
type Pick = Int where 0 <= it <= 4

// Each value is picked from a few, which include the ends of its range. So ties are common too.
fn OddSighting.report(self) -> NamedReport {
  places = [0.0, 0.001, 0.002, -10_000.0, 10_000.0]
  start = [0, 1, 5_000, -62_167_219_200_000, 253_402_297_199_999][@time]
  duration = [0, 1, 900, 1_000, 3_600_000][@duration]
  uncertainty = [1, 1, 10, 1_000, 3_600_000][@error]
  sighting: Sighting = if duration == 0 {
    :miss
  } else {
    blink(start, start + duration, uncertainty)
  }

  named("ann", places[@east], places[@north], sighting)
}

test "any reports give findings that JSON can carry" (seen: List<OddSighting>) {
  shadow = Shadow { speed_km_s: each(0.001, 500.0), direction_deg: each(90.0, 45.0) }
  found = from_reports(shadow, seen.first_items(12).map(it => it.report()))
  expect (found.ellipse is none) == (found.why_no_ellipse is not none)
  expect json.try_decode<Findings>(json.encode(found))?.ellipse == found.ellipse
  if found.ellipse is some(ellipse) { expect 0.0 <= ellipse.minor_axis_km <= ellipse.major_axis_km }
}

// Few of those lists give an ellipse, so these put the observers on a small grid of any scale.
test "on odd reports, most clocks are never flagged, nor one that's within its own error" (
  seed: u16,
) {
  var rng = random.new(seed)
  for _ in 0..20 {
    shadow = Shadow { speed_km_s: [0.001, 10.0, 500.0][rng.below(3)], direction_deg: 45.0 }
    step_km = [0.001, 25.0, 2_500.0][rng.below(3)]
    longest_ms = [2, 1_000, 3_600_000][rng.below(3)]
    uncertainty_ms = [1, 50, 3_600_000][rng.below(3)]
    var reports = List<NamedReport>()
    for i in 0..3 + rng.below(6) {
      start =
        [0, 0, 0, -62_167_219_200_000, 253_402_293_599_999][rng.below(5)] + rng.below(longest_ms)
      seen = blink(start, start + 1 + rng.below(longest_ms), uncertainty_ms)
      (east, north) = (F64(rng.between(-4, 4)) * step_km, F64(rng.between(-4, 4)) * step_km)
      reports.push(named("{i}", east, north, if rng.chance(0.25) { :miss } else { seen }))
    }

    // Four standard errors of a blink's middle are 2.83 times the uncertainty of each end.
    found = from_reports(shadow, reports)
    expect json.try_decode<Findings>(json.encode(found))?.ellipse == found.ellipse
    expect found.corrections.is_empty() or 2 * found.corrections.size < found.chords.size
    expect found.corrections.all(it => F64(it.clock_offset_ms.abs()) >= 2.8 * F64(uncertainty_ms))
  }
}

// Observers of different precision make several juries, which may contradict each other.
test "on odd reports of mixed precision, the fit finishes and ignores their order" (seed: u16) {
  var rng = random.new(seed)
  for _ in 0..20 {
    var reports = across_ball([-60.0, 60.0])
    for i in 0..3 + rng.below(10) {
      north_km = [-40.0, -1.0, 0.0, 0.000_001, 1.0, 30.0][rng.below(6)]
      clock_ms = [0, 0, 0, 1, -1][rng.below(5)] * [300, 1_100, 10_000, 3_600_000][rng.below(4)]
      uncertainty_ms = [1, 10, 300, 1_000, 3_600_000][rng.below(5)]
      seen = on_ball(north_km, uncertainty_ms).with_clock(clock_ms)
      reports.push(NamedReport { ..seen, observer: "{i}" })
    }

    found = from_reports(eastward, reports)
    expect json.try_decode<Findings>(json.encode(found))?.ellipse == found.ellipse

    reversed = from_reports(eastward, reports.reversed())
    expect reversed.why_no_ellipse == found.why_no_ellipse
    expect reversed.corrections.reversed().map(it => it.observer)
      == found.corrections.map(it => it.observer)
  }
}

import random

// Each pair is a track and a shift in km, off a line of slope 0.5.
fn shifted(shifts: [(Int, F64)], end_error_km: F64 = 0.1) -> List<Chord> {
  shifts.map(((track, shift)) => Chord {
    track: track * 1_000_000,
    middle: (7.0 + 0.5 * F64(track) + shift) * 1e6,
    length: 100e6,
    end_error: end_error_km * 1e6,
    sure_length: 0,
  })
}

fn fit_shifted(shifts: [(Int, F64)]) -> Midline? { fit(shifted(shifts), 1_000_000) }

fn Midline.blamed(self) -> List<Size> { @flags.map(it => it.position) }

fn blamed(shifts: [(Int, F64)]) -> List<Size>? { fit_shifted(shifts).map(it => it.blamed()) }

test "one offset clock among four or more is found, and doesn't bend the line" {
  (count, shift) = (each(4, 5, 9), each(2.0, -10.0, 36_000.0))
  wrong = each(0..count)
  found = fit_shifted(List.filled_by(count, i => (10 * i, if i == wrong { shift } else { 0.0 })))
    else panic("there's no line")
  expect found.blamed() == [wrong] and not found.has_strays
  expect found.line.slope.is_near(0.5, 1e-9) and found.line.middle_at(0.0).is_near(7e6, 1.0)
}

test "two clocks that are out by the same amount are both found" {
  expect blamed([(0, 0.0), (10, 0.0), (20, 0.0), (30, 0.0), (40, 9.0), (50, 9.0)]) == [4, 5]
}

test "a shift within the stated errors isn't blamed" {
  expect blamed([(0, 0.1), (10, -0.1), (20, 0.2), (30, -0.1), (40, 0.0)]) == []
}

// The claims take the line's own error as given, so this checks it. A middle's variance is 0.005
// km². The line of the other four adds a quarter of that, and 0.009 more at track 60.
test "a clock is blamed from four standard errors, counting the line's own" {
  (track, limit_km) = each((0, 0.3162), (60, 0.4940))
  others: List<(Int, F64)> = [(-30, 0.0), (-10, 0.0), (10, 0.0), (30, 0.0)]
  sign = each(1.0, -1.0)
  expect blamed(others + [(track, sign * (limit_km - 0.001))]) == []
  expect blamed(others + [(track, sign * (limit_km + 0.001))]) == [4]
}

test "half of the chords aren't enough to blame the rest" {
  shifts: List<(Int, F64)> = [(0, 0.0), (10, 3.0), (20, 0.0), (30, -4.0), (40, 0.0), (50, 6.0)]
  expect blamed(shifts) == []
  expect blamed(shifts + [(60, 0.0)]) == [1, 3, 5]
}

test "a distant chord isn't blamed for the slope of a few close ones" {
  expect blamed([(0, -0.07), (1, 0.0), (2, 0.07), (60, 0.0)]) == []
}

test "nobody is blamed when another clock would explain it as well" {
  shifts: List<(Int, F64)> = each(
    [(0, 0.0), (20, 5.0), (40, 0.0)],
    [(0, 0.0), (0, 0.0), (20, 5.0), (40, 0.0)],
    [(0, 0.0), (10, 5.0), (20, 5.0), (30, 0.0)],
  )
  found = fit_shifted(shifts) else panic("there's no line")
  expect found.blamed() == [] and found.has_strays
}

// A line through the first and the third chords fits the second to within its errors.
test "nobody is blamed when another clock would explain it nearly as well" {
  expect blamed([(0, 0.0), (0, 0.1), (20, 0.0), (40, 5.0), (0, 0.0)]) == []
}

test "of three clocks, one that's out by an hour is still found" {
  expect blamed([(0, 0.0), (20, 36_000.0), (40, 0.0)]) == [1]
}

test "there's no line if the clocks disagree widely and nobody can be blamed" {
  expect fit_shifted([(0, 0.0), (20, 40.0), (40, 0.0)]) is none
  expect fit_shifted([(0, 0.0), (20, 36_000.0), (40, 72_000.0)]) is none
  expect fit_shifted([(0, 0.0), (10, 0.0), (20, 36_000.0), (30, 36_000.0)]) is none
}

// The nearest line passes halfway, and each middle may be 10 km and four errors of 71 m from it.
test "strays rule out a line from ten times the resolution, beyond four standard errors" {
  (track, sign) = (each(0, 20), each(1.0, -1.0))
  others: List<(Int, F64)> = [(0, 0.0), (40, 0.0)]
  expect fit_shifted(others + [(track, sign * 20.56)])?.has_strays == true
  expect fit_shifted(others + [(track, sign * 20.57)]) is none
}

// The same leeway at each end lets a slope of ten pass for one of 11.028, over these 20 km.
test "a slope of over ten is no tilt" {
  sign = each(1.0, -1.0)
  (slope, was_too_steep) =
    each<(F64, Bool?)>((9.9, false), (10.1, true), (11.02, true), (11.03, none))
  found = fit_shifted([0, 10, 20].map(track => (track, (sign * slope - 0.5) * F64(track))))
  expect found?.line.was_too_steep == was_too_steep
  if found is some(it) {
    expect it.blamed() == [] and it.has_strays == it.line.was_too_steep
    expect it.line.slope.is_near(sign * min(slope, 10.0), 1e-9)
  }
}

// Returns the positions of the clocks that are blamed for an offset of under `limit_km`.
fn blamed_for_under(limit_km: F64, chords: [Chord]) -> List<Size> {
  found = fit(chords, 1_000_000) else panic("there's no line")
  found.flags
    .filter(it => it.line.shift(chords[it.position]).abs() < limit_km * 1e6)
    .map(it => it.position)
}

// Each clock is right or has the one offset, so the rough ones may be on either side, or on both.
test "observers who are too rough to tell an offset make no difference to who is blamed for it" (
  seed: u16,
) {
  var rng = random.new(seed)
  for _ in 0..20 {
    offset_km = 1.0 + 14.0 * rng.float()
    var precise = List<(Int, F64)>(), rough = List<(Int, F64)>()
    for i in 0..3 + rng.below(5) {
      precise.push((10 * i + rng.below(8), if rng.chance(0.3) { offset_km } else { 0.0 }))
    }

    share = [0.0, 0.5, 1.0][rng.below(3)]
    for _ in 0..[2, 4, 40][rng.below(3)] {
      rough.push((rng.between(-30, 100), if rng.chance(share) { offset_km } else { 0.0 }))
    }

    // Four standard errors of a middle are 2.83 times the error of each end.
    error_km = offset_km * [0.5, 1.0, 5.0][rng.below(3)]
    expect blamed_for_under(2.8 * error_km, shifted(precise) + shifted(rough, error_km))
      == blamed_for_under(2.8 * error_km, shifted(precise))
  }
}

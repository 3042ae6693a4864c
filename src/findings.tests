import ./report { Report, Sighting }

const eastward = Shadow { speed_km_s: 10.0, direction_deg: 90.0 }

fn named(observer: Str, east_km: F64, north_km: F64, sighting: Sighting) -> NamedReport {
  NamedReport { observer, report: Report { position: Position { east_km, north_km }, sighting } }
}

fn blink(vanished_ms: Int, reappeared_ms: Int, uncertainty_ms: Int = 10) -> Sighting {
  :blink(Blink {
    vanished_at: Moment.from_ms(vanished_ms),
    reappeared_at: Moment.from_ms(reappeared_ms),
    uncertainty_ms,
  })
}

fn point(east_km: F64, north_km: F64) -> Point { Point { east_km, north_km } }

test "a chord trails behind its observer, by the shadow's speed times the blink's length" {
  (direction_deg, tail) =
    each((0.0, point(3.0, -16.0)), (90.0, point(-17.0, 4.0)), (210.0, point(13.0, 21.321)))
  shadow = Shadow { speed_km_s: 10.0, direction_deg }
  found = from_reports(shadow, [named("ann", 3.0, 4.0, blink(5_000, 7_000))])
  expect found.reference_time == Moment.from_ms(5_000)
  expect found.chords == [
    ChordOnMap { observer: "ann", length_km: 20.0, vanished: point(3.0, 4.0), reappeared: tail },
  ]
}

test "someone further down the same track sees the same chord later" {
  found = from_reports(eastward, [
    named("ann", 0.0, 4.0, blink(0, 2_000)),
    named("bo", 70.0, 4.0, blink(7_000, 9_000)),
  ])
  expect found.chords.size == 2
  for chord in found.chords {
    expect chord.vanished == point(70.0, 4.0) and chord.reappeared == point(50.0, 4.0)
  }
}

test "without a blink there are no chords" {
  expect from_reports(eastward, []) == Findings {}
  expect from_reports(eastward, [named("ann", 0.0, 0.0, each(:miss, :clouded_out))]).chords == []
}

test "the minimum size allows for the stated uncertainty" {
  (uncertainty_ms, size_km) = each((10, 19.8), (500, 10.0), (5_000, 0.0))
  found = from_reports(eastward, [named("ann", 0.0, 0.0, blink(0, 2_000, uncertainty_ms))])
  expect found.minimum_size_km == size_km
}

test "a wrong clock doesn't change the minimum size" {
  offset = each(0, 700, -3_600_000)
  found = from_reports(eastward, [
    named("ann", 0.0, 0.0, blink(0, 9_020)),
    named("bo", 0.0, 60.0, blink(offset, offset + 7_020)),
  ])
  expect found.minimum_size_km == 100.0 and found.distinct_crossings == 2
}

test "observers on nearly the same track make one crossing, however far apart they stand" {
  found = from_reports(eastward, [
    named("ann", 0.0, 0.0, blink(0, 9_000)),
    named("bo", 500.0, 0.8, blink(50_000, 59_000)),
  ])
  expect found.distinct_crossings == 1
}

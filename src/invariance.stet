// Proves what the findings don't depend on: clouds, and for the minimum size, the clocks. Nothing
// calls this code.
part of findings

// A clouded-out report makes no difference, wherever it stands among the others.
pub proof fn clouds_have_no_effect(
  shadow: Shadow,
  all: [NamedReport],
  others: [NamedReport],
  at: Size,
) {
  require at < all.size and all[at].report.sighting is :clouded_out
  require identical(others, all[..at] + all[at + 1..])
  claim if from_reports(shadow, others) returns found {
    identical(from_reports(shadow, all), found)
  }

  // The report is neither a blink nor a miss, and the findings read nothing else.
  prove identical(all, all[..at] + [all[at]] + all[at + 1..])
  prove identical(blinks_in(all), blinks_in(others))
  prove identical(
    all.filter(named => named.report.sighting is :miss),
    others.filter(named => named.report.sighting is :miss),
  )
}

// Whether two reports are the same, except that both times of a blink may have moved alike.
pub spec fn differ_only_by_clock(a: Report, b: Report) -> Bool {
  identical(a.position, b.position) and match (a.sighting, b.sighting) {
    (:blink(was), :blink(now)) => is_shifted(was, now)
    else => a.sighting == b.sighting
  }
}

spec fn is_shifted(was: Blink, now: Blink) -> Bool {
  now.vanished_at.ms() - was.vanished_at.ms() == now.reappeared_at.ms() - was.reappeared_at.ms()
    and now.uncertainty_ms == was.uncertainty_ms
}

// However wrong any of the clocks are, the minimum size and the number of crossings are the same.
pub proof fn clocks_leave_size_alone(shadow: Shadow, right: [NamedReport], wrong: [NamedReport]) {
  require right.size == wrong.size
  require every i in 0..right.size { differ_only_by_clock(right[i].report, wrong[i].report) }
  claim if from_reports(shadow, right) returns a and from_reports(shadow, wrong) returns b {
    identical(a.minimum_size_km, b.minimum_size_km) and a.distinct_crossings == b.distinct_crossings
  }

  same_blinks(right, wrong)
  if chords_of(shadow, blinks_in(right)) returns a
      and chords_of(shadow, blinks_in(wrong)) returns b {
    same_chords(shadow, blinks_in(right), blinks_in(wrong))
    crossings.middles_are_ignored(a, b)
  }
}

spec fn are_shifted(a: [SeenBlink], b: [SeenBlink]) -> Bool {
  a.size == b.size and every i in 0..a.size {
    identical(a[i].position, b[i].position) and is_shifted(a[i].blink, b[i].blink)
  }
}

proof fn same_blinks(right: [NamedReport], wrong: [NamedReport]) {
  require right.size == wrong.size
  require every i in 0..right.size { differ_only_by_clock(right[i].report, wrong[i].report) }
  claim are_shifted(blinks_in(right), blinks_in(wrong))

  if right.size > 0 {
    last = right.size - 1
    same_blinks(right[..last], wrong[..last])
    prove identical(blinks_in(right), blinks_in(right[..last]) + blinks_in(right[last..]))
    prove identical(blinks_in(wrong), blinks_in(wrong[..last]) + blinks_in(wrong[last..]))
    prove are_shifted(blinks_in(right[last..]), blinks_in(wrong[last..]))
  }
}

proof fn same_chords(shadow: Shadow, right: [SeenBlink], wrong: [SeenBlink]) {
  require are_shifted(right, wrong)
  claim if chords_of(shadow, right) returns a and chords_of(shadow, wrong) returns b {
    crossings.differ_only_in_middles(a, b)
  }
}

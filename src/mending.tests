import error
import ./report { Position }

const here = Position { east_km: 1.0, north_km: 2.0 }
const elsewhere = Position { east_km: 3.0, north_km: 4.0 }

fn blink(vanished_ms: Int, reappeared_ms: Int) -> Sighting {
  :blink(Blink {
    vanished_at: Moment.from_ms(vanished_ms),
    reappeared_at: Moment.from_ms(reappeared_ms),
    uncertainty_ms: 10,
  })
}

fn seen_here(sighting: Sighting) -> Report { Report { position: here, sighting } }

// Returns the field that the refusal names, or none if the mend is taken.
fn field_at_fault(mend: Mend, sealed: Sighting) -> Text? {
  _ = mend.applied_to(seen_here(sealed)) catch refusal {
    expect refusal.status == 400
    return copy error.field_of(refusal)
  }

  none
}

test "a replacement of the same kind is taken whole" {
  (sealed, sighting) = each((blink(5_000, 75_000), blink(5_000, 15_000)), (:miss, :miss))
  mend = Mend.replacement(NewReport { position: elsewhere, sighting })
  expect mend.applied_to(seen_here(sealed)) == Report { position: elsewhere, sighting }
}

test "a replacement can't change the kind, or mend a clouded-out report" {
  (sealed, sighting, field) = each(
    (blink(0, 1), Sighting.miss, "report.sighting.kind"),
    (blink(0, 1), Sighting.clouded_out, "report.sighting.kind"),
    (Sighting.miss, blink(0, 1), "report.sighting.kind"),
    (:miss, :clouded_out, "report.sighting.kind"),
    (Sighting.clouded_out, blink(0, 1), "report"),
    (:clouded_out, :miss, "report"),
    (:clouded_out, :clouded_out, "report"),
  )
  expect field_at_fault(:replacement(NewReport { position: elsewhere, sighting }), sealed) == field
}

test "a clock offset is taken off both times, and changes nothing else" {
  sealed = seen_here(blink(5_000, 75_000))
  expect Mend.clock_offset(-250).applied_to(sealed) == seen_here(blink(5_250, 75_250))
  expect Mend.clock_offset(6_001).applied_to(sealed) == seen_here(blink(-1_001, 68_999))
}

test "only a blink takes a clock offset" {
  expect field_at_fault(:clock_offset(1), each(:miss, :clouded_out)) == "clock_offset_ms"
}

test "a clock offset can take the times to the ends of the allowed years, and no further" {
  (year_0, year_10000) = (-62_167_219_200_000, 253_402_300_800_000)
  (early, late) = (blink(year_0 + 5, year_0 + 9), blink(year_10000 - 9, year_10000 - 5))
  expect field_at_fault(:clock_offset(5), early) is none
  expect field_at_fault(:clock_offset(6), early) == "clock_offset_ms"
  expect field_at_fault(:clock_offset(-4), late) is none
  expect field_at_fault(:clock_offset(-5), late) == "clock_offset_ms"
}

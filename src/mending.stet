// The ways in which an observer may mend a sealed report.
import json { Json }
import ./refusals { bad_field }
import ./report { Blink, NewReport, Report, Sighting }

// How far ahead the observer's clock was.
pub type ClockOffset = Int
  where -86_400_000 <= it <= 86_400_000 and it != 0, "must be -86400000 to 86400000, and not 0"

pub type Mend = replacement(NewReport) | clock_offset(ClockOffset)

pub fn Mend.clock_offset_ms(self) -> ClockOffset? {
  if self is :clock_offset(offset_ms) { offset_ms } else { none }
}

// Returns the amended report, or fails with 400.
pub fn Mend.applied_to(self, sealed: Report) -> Report {
  claim if self is :replacement(new) {
    succeeds == are_both_blinks_or_misses(sealed.sighting, new.sighting)
      and if succeeds {
        identical(result.position, new.position) and result.sighting == new.sighting
      }
  }

  // The numbers are the first millisecond of the year 0, and of the year 10000.
  claim if self is :clock_offset(offset_ms) {
    succeeds
      == (sealed.sighting is :blink(was)
        and was.vanished_at.ms() - offset_ms >= -62_167_219_200_000
        and was.reappeared_at.ms() - offset_ms < 253_402_300_800_000)
  }

  claim if succeeds and self is :clock_offset(offset_ms) {
    identical(result.position, sealed.position)
      and sealed.sighting is :blink(was)
      and result.sighting is :blink(now)
      and now.vanished_at.ms() == was.vanished_at.ms() - offset_ms
      and now.reappeared_at.ms() == was.reappeared_at.ms() - offset_ms
      and now.uncertainty_ms == was.uncertainty_ms
  }

  // Nobody can decide what they saw after reading the others' reports.
  claim if succeeds { are_both_blinks_or_misses(sealed.sighting, result.sighting) }

  match self {
    :replacement(new) => replaced(sealed, new.report())
    :clock_offset(offset_ms) => without_offset(sealed, offset_ms)
  }
}

spec fn are_both_blinks_or_misses(a: Sighting, b: Sighting) -> Bool {
  (a is :blink(_) and b is :blink(_)) or (a is :miss and b is :miss)
}

fn replaced(sealed: Report, take other: Report) -> Report {
  match (sealed.sighting, other.sighting) {
    (:blink(_), :blink(_)) | (:miss, :miss) => other
    (:clouded_out, _) => fail bad_field("report", "A clouded-out report can't be amended.")
    else => fail bad_field("report.sighting.kind", "It must be the sealed report's kind.")
  }
}

fn without_offset(sealed: Report, offset_ms: ClockOffset) -> Report {
  :blink(blink) =
    sealed.sighting else fail bad_field("clock_offset_ms", "Only a blink has times to correct.")
  sighting = Sighting.blink(Blink {
    ..blink,
    vanished_at: Moment.from_ms(blink.vanished_at.ms() - offset_ms),
    reappeared_at: Moment.from_ms(blink.reappeared_at.ms() - offset_ms),
  })

  if not sighting.is_in_range() {
    fail bad_field("clock_offset_ms", "The times must stay in the years 0 to 9999.")
  }

  Report { ..sealed, sighting }
}

// An amendment as everyone who takes part sees it.
pub data ShownAmendment {
  number: Int,
  observer: Text,
  reason: Text,
  made_at: Moment,
  clock_offset_ms: Int?,
  report: Report,
}

pub ShownAmendment is Json { writes_null = true }

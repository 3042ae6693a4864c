// What an observer seals: where they stood, and what they saw.
import json { Json }

pub type Coordinate = F64 where -10_000.0 <= it <= 10_000.0, "must be -10000 to 10000"

// A place on the event's flat map, whose origin the observers agree on among themselves.
pub data Position { east_km: Coordinate, north_km: Coordinate }

// A finer time is refused and not rounded, so that what's sealed is what was sent.
pub type Timing = Moment where it.micros() % 1_000 == 0, "must be a whole number of milliseconds"

pub type Uncertainty = Int where 1 <= it <= 3_600_000, "must be 1 to 3600000"

// `uncertainty_ms` is the standard error of each of the two times.
pub data Blink { vanished_at: Timing, reappeared_at: Timing, uncertainty_ms: Uncertainty }
  where 1 <= reappeared_at.ms() - vanished_at.ms() <= 3_600_000,
    "the star must reappear after it vanishes, and within an hour"

// A miss is a clear view, all through the event, of a star that never blinked.
pub type Sighting = blink(Blink) | miss | clouded_out
pub Sighting is Json { tag = :member("kind") }

pub data Report { position: Position, sighting: Sighting }
pub Report is Json

pub data NamedReport { observer: Text, report: Report }
pub NamedReport is Json

// The years 0 to 9999. A Moment holds more, but a correction near the end of its range would
// overflow, and that would keep the event from ever closing.
const earliest = Moment.from_ms(-62_167_219_200_000)
const latest = Moment.from_ms(253_402_300_799_999)

pub fn Sighting.is_in_range(self) -> Bool {
  :blink(blink) = self else return true
  earliest <= blink.vanished_at and blink.reappeared_at <= latest
}

pub type NewSighting = Sighting where it.is_in_range(), "must have times in the years 0 to 9999"

// A report as it's sent, to be sealed or as an amendment.
pub data NewReport { position: Position, sighting: NewSighting }
pub NewReport is Json

pub fn NewReport.report(self) -> Report { Report { position: @position, sighting: @sighting } }

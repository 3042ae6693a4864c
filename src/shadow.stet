// The motion of the asteroid's shadow over the local map, and the lines that observers trace across
// it. Places in the shadow are given along its motion and across it, in millimeters.
import json { Json }
import ./report { Blink, Position }

pub type Speed = F64 where 0.001 <= it <= 500.0, "must be 0.001 to 500"
pub type Bearing = F64 where 0.0 <= it <= 360.0, "must be 0 to 360"

// The shadow moves toward `direction_deg`, which is measured clockwise from north.
pub data Shadow { speed_km_s: Speed, direction_deg: Bearing }
pub Shadow is Json

const mm_per_km = 1e6

// How far a line lies to the right of the map's origin, for someone who faces the way that the
// shadow moves. It's a whole number, so that comparing two tracks is exact.
pub type Track = Int where -15_000_000_000 <= it <= 15_000_000_000

// At most an hour at the highest speed.
pub type Length = Int where 0 <= it <= 1_800_000_000_000

// The line across the shadow that one blink traces. An offset clock moves its `middle`, and changes
// nothing else.
pub data Chord {
  track: Track,
  middle: F64,
  length: F64,
  end_error: F64,       // the standard error of each end
  sure_length: Length,  // what's left once each end is moved inward by twice that error
}

// Rounds to the meter, for a reply. Adding zero turns -0 into 0.
pub fn to_km(mm: F64) -> F64 { (mm / mm_per_km).round_to(3) + 0.0 }

// A place on the map, which unlike an observer's position may be any distance away.
pub data Point { east_km: F64, north_km: F64 }

// The eastward and northward parts of a step of length 1 in the shadow's direction.
fn Shadow.heading(self) -> (F64, F64) {
  angle = @direction_deg.to_radians()
  (angle.sin(), angle.cos())
}

pub fn Shadow.mm_per_ms(self) -> F64 { @speed_km_s * mm_per_km / 1_000.0 }

pub fn Shadow.track(self, position: Position) -> Track {
  (east, north) = @heading()
  across = (position.east_km * north - position.north_km * east) * mm_per_km
  Track.of(nearest(across)) else panic("every position is within 15,000 km of the origin")
}

// Returns the chord where it lay on the map at the moment `at`.
pub fn Shadow.chord(self, position: Position, blink: Blink, at: Moment) -> Chord {
  (east, north) = @heading()
  along = (position.east_km * east + position.north_km * north) * mm_per_km
  duration_ms = blink.reappeared_at.ms() - blink.vanished_at.ms()
  middle_ms = F64(blink.vanished_at.ms() - at.ms()) + F64(duration_ms) / 2.0
  sure_ms = max(duration_ms - 4 * blink.uncertainty_ms, 0)
  Chord {
    track: @track(position),
    middle: along - middle_ms * @mm_per_ms(),  // What arrives later is further back.
    length: F64(duration_ms) * @mm_per_ms(),
    end_error: F64(blink.uncertainty_ms) * @mm_per_ms(),
    sure_length: Length.of(nearest(F64(sure_ms) * @mm_per_ms()))
      else panic("a blink lasts at most an hour"),
  }
}

pub fn Shadow.point(self, along: F64, across: F64) -> Point {
  (east, north) = @heading()
  Point {
    east_km: to_km(along * east + across * north),
    north_km: to_km(along * north - across * east),
  }
}

pub fn nearest(x: F64) -> Int {
  x.round().to_int() else panic("the inputs' ranges keep it small")
}

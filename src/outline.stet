// Joins the two halves of the fit into one ellipse, and places it on the map.
import json { Json }
import ./crossings
import ./midline { Midline }
import ./profile { Profile }
import ./shadow { Chord, Point, Shadow, Track, nearest, to_km }

pub data Outline { profile: Profile, midline: Midline }

pub type NoOutline = too_few_crossings | open_ended | clocks_disagree
pub NoOutline is Json

// An ellipse has five unknowns, and each crossing gives two points.
const min_crossings = 3

pub fn fit(chords: [Chord], misses: [Track]) -> Outline {
  claim (fails NoOutline.too_few_crossings) == (crossings.count(chords) < 3)
  claim if succeeds { result.profile.respects(chords, misses) }
  claim if succeeds {
    result.midline.blames_fairly(with_bumps(chords, result.profile))
      and result.midline.hides_nothing(with_bumps(chords, result.profile))
  }

  if crossings.count(chords) < min_crossings { fail NoOutline.too_few_crossings }

  // Even when the lengths fit perfectly, allow for bumps of about 1% of the radius.
  resolution = crossings.resolution(chords)
  lengths = profile.fit(chords, misses, F64(resolution) / 2.0) else fail NoOutline.open_ended
  middles = midline.fit(with_bumps(chords, lengths), resolution) else fail NoOutline.clocks_disagree
  Outline { profile: lengths, midline: middles }
}

// Widens each chord's stated error by what the asteroid's roughness could add to it.
pub fn with_bumps(chords: [Chord], lengths: Profile) -> List<Chord> {
  chords.map(it => Chord { ..it, end_error: it.end_error.hypot(lengths.bump_error(it)) })
}

// The axes are full lengths, and the major one's bearing is clockwise from north, from 0 up to 180.
pub data Ellipse {
  center: Point,
  major_axis_km: F64,
  minor_axis_km: F64,
  major_axis_bearing_deg: F64,
  roughness_km: F64,
  is_loose: Bool,
  has_unexplained_offsets: Bool,
}

pub Ellipse is Json

pub fn Outline.on_map(self, shadow: Shadow) -> Ellipse {
  claim result.is_loose == @profile.is_loose(@midline.line)
  claim result.has_unexplained_offsets == @midline.has_strays

  Profile { left, right, central_length, roughness, .. } = @profile
  line = @midline.line
  (half_length, half_width) = (central_length / 2.0, F64(right - left) / 2.0)
  center_track = F64(left) + half_width

  // Half of the central chord and half of the midline are conjugate radii. The axes are the
  // eigenvectors of the sum of their outer products, which has these three entries.
  along = half_length.powi(2) + (line.slope * half_width).powi(2)
  across = half_width.powi(2)
  mixed = line.slope * across
  major = ((along + across) / 2.0 + ((along - across) / 2.0).hypot(mixed)).sqrt()
  minor = half_length * half_width / major
  turn = (2.0 * mixed).atan2(along - across) / 2.0

  hundredths = nearest((shadow.direction_deg + turn.to_degrees()) * 100.0)
  Ellipse {
    center: shadow.point(line.middle_at(center_track), center_track),
    major_axis_km: to_km(2.0 * major),
    minor_axis_km: to_km(2.0 * minor),
    major_axis_bearing_deg: F64(hundredths.floor_mod(18_000)) / 100.0,
    roughness_km: to_km(roughness),
    is_loose: @profile.is_loose(line),
    has_unexplained_offsets: @midline.has_strays,
  }
}

// What the service makes of an event's reports, when it closes or is revised.
part invariance

import json { Json }
import ./crossings
import ./outline { Ellipse, NoOutline, Outline }
import ./report { Blink, NamedReport, Position, Report }
import ./shadow { Chord, Point, Shadow, Track, nearest, to_km }

// Places are where they lay on the map at `reference_time`, which is none if nobody saw a blink.
pub data Findings {
  distinct_crossings: Size = 0,
  minimum_size_km: F64 = 0.0,
  ellipse: Ellipse? = none,
  why_no_ellipse: NoOutline? = none,
  reference_time: Moment? = none,
  chords: List<ChordOnMap> = [],
  misses: List<Miss> = [],
  corrections: List<Correction> = [],
}

pub Findings is Json { writes_null = true }

// This comes from the times that the fit was given, without any correction.
pub data ChordOnMap { observer: Text, length_km: F64, vanished: Point, reappeared: Point }

pub type MissEffect = outside | limits_ellipse | contradicted
pub data Miss { observer: Text, effect: MissEffect }

// An observer whose clock seems to be `clock_offset_ms` ahead, and what their times would be
// without that.
pub data Correction {
  observer: Text,
  clock_offset_ms: Int,
  corrected_vanished_at: Moment,
  corrected_reappeared_at: Moment,
}

pub fn from_reports(shadow: Shadow, reports: [NamedReport]) -> Findings {
  // So the claims on `from_clear_skies` are about all of the blinks and the misses.
  claim identical(
    result,
    from_clear_skies(
      shadow,
      blinks_in(reports),
      reports.filter(named => named.report.sighting is :miss),
    ),
  )

  misses = reports.filter(named => named.report.sighting is :miss)
  from_clear_skies(shadow, blinks_in(reports), misses)
}

type SeenBlink { observer: Text, position: Position, blink: Blink }

fn blinks_in(reports: [NamedReport]) -> List<SeenBlink> {
  claim result.size == reports.count(named => named.report.sighting is :blink(_))
  claim every seen in result {
    any named in reports {
      named.observer == seen.observer
        and identical(named.report.position, seen.position)
        and named.report.sighting == :blink(seen.blink)
    }
  }

  claim every named in reports {
    if named.report.sighting is :blink(blink) {
      any seen in result { seen.observer == named.observer and seen.blink == blink }
    }
  }

  reports.filter_map(named => {
    :blink(blink) = named.report.sighting else return none
    SeenBlink { observer: named.observer, position: named.report.position, blink }
  })
}

// The median stays near the event, even if a few clocks are out by hours.
fn median_time(blinks: [SeenBlink]) -> Moment? {
  blinks.map(seen => seen.blink.vanished_at).sorted().get(blinks.size / 2)
}

fn chords_of(shadow: Shadow, blinks: [SeenBlink]) -> List<Chord> {
  claim result.size == blinks.size
  claim result.map(chord => chord.track) == blinks.map(seen => shadow.track(seen.position))

  claim if median_time(blinks) is some(at) {
    every i in 0..blinks.size {
      identical(result[i], shadow.chord(blinks[i].position, blinks[i].blink, at))
    }
  }

  at = median_time(blinks) else return []
  blinks.map(seen => shadow.chord(seen.position, seen.blink, at))
}

fn tracks_of(shadow: Shadow, misses: [NamedReport]) -> List<Track> {
  misses.map(named => shadow.track(named.report.position))
}

fn from_clear_skies(shadow: Shadow, blinks: [SeenBlink], misses: [NamedReport]) -> Findings {
  claim result.distinct_crossings == crossings.count(chords_of(shadow, blinks))
  claim (result.why_no_ellipse == :too_few_crossings) == (result.distinct_crossings < 3)
  claim if result.distinct_crossings < 3 {
    result.ellipse is none and result.corrections.is_empty()
  }

  claim identical(
    result.minimum_size_km,
    F64(crossings.minimum_size(chords_of(shadow, blinks))) / 1_000.0,
  )

  // Whatever is counted, an ellipse takes three blinks whose tracks are a meter or more apart.
  claim if result.ellipse is not none {
    crossings.has_three_apart(blinks.map(seen => shadow.track(seen.position)), 1_000)
  }

  // The ellipse and the corrections are the fit's, and each correction goes to the observer whose
  // chord it blamed.
  spec fit = outline.fit(chords_of(shadow, blinks), tracks_of(shadow, misses))
  claim if fit fails reason {
    result.why_no_ellipse == reason and result.ellipse is none and result.corrections.is_empty()
  }

  claim if fit returns found {
    identical(result.ellipse, some(found.on_map(shadow)))
      and result.why_no_ellipse is none
      and result.corrections.size == found.midline.flags.size
      and every k, it in found.midline.flags { result.corrections[k].is_for(blinks[it.position]) }
  }

  // Every blink and every miss is listed, under its own observer's name.
  claim result.chords.map(it => it.observer) == blinks.map(it => it.observer)
  claim result.misses.map(it => it.observer) == misses.map(it => it.observer)

  chords = chords_of(shadow, blinks)
  miss_tracks = tracks_of(shadow, misses)

  var fitted: Outline? = none, why_no_ellipse: NoOutline? = none
  { fitted = outline.fit(chords, miss_tracks) } catch reason { why_no_ellipse = reason }

  var corrections = List<Correction>()
  if fitted?.midline is some(midline) {
    // A clock that's ahead makes its times late, which puts its chord behind the others.
    corrections = midline.flags.map(it => {
      correct(
        blinks[it.position],
        nearest(-it.line.shift(chords[it.position]) / shadow.mm_per_ms()),
      )
    })
  }

  Findings {
    distinct_crossings: crossings.count(chords),
    minimum_size_km: F64(crossings.minimum_size(chords)) / 1_000.0,
    ellipse: fitted.map(it => it.on_map(shadow)),
    why_no_ellipse,
    reference_time: median_time(blinks),
    chords: List.filled_by(chords.size, i => on_map(shadow, blinks[i].observer, chords[i])),
    misses: List.filled_by(misses.size, i => Miss {
      observer: misses[i].observer,
      effect: effect_of_miss(miss_tracks[i], chords, fitted),
    }),
    corrections,
  }
}

// It names the blink's observer, and its times are theirs less the offset that it shows.
spec fn Correction.is_for(self, seen: SeenBlink) -> Bool {
  @observer == seen.observer
    and @corrected_vanished_at.ms() + @clock_offset_ms == seen.blink.vanished_at.ms()
    and @corrected_reappeared_at.ms() + @clock_offset_ms == seen.blink.reappeared_at.ms()
}

fn correct(seen: SeenBlink, clock_offset_ms: Int) -> Correction {
  claim result.is_for(seen)

  Correction {
    observer: seen.observer,
    clock_offset_ms,
    corrected_vanished_at: Moment.from_ms(seen.blink.vanished_at.ms() - clock_offset_ms),
    corrected_reappeared_at: Moment.from_ms(seen.blink.reappeared_at.ms() - clock_offset_ms),
  }
}

fn effect_of_miss(track: Track, chords: [Chord], fitted: Outline?) -> MissEffect {
  if chords.any(it => it.track <= track) and chords.any(it => it.track >= track) {
    return :contradicted
  }

  if fitted is some(it) and it.profile.touches(track) { :limits_ellipse } else { :outside }
}

fn on_map(shadow: Shadow, observer: Str, chord: Chord) -> ChordOnMap {
  ChordOnMap {
    observer,
    length_km: to_km(chord.length),
    vanished: shadow.point(chord.middle + chord.length / 2.0, F64(chord.track)),
    reappeared: shadow.point(chord.middle - chord.length / 2.0, F64(chord.track)),
  }
}

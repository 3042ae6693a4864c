# Notes

## Open questions
- **Who are "all", and what if one never reports?** The organizer names the observers and a
  deadline when creating the event. It closes with the last report, or else at the deadline.
- **Is the map the ground or the sky?** The spec gives no height for the star, so the outline is
  that of the shadow on a flat map. It is the asteroid's own only if the star is overhead, or the
  observers give positions that are already projected onto the plane that faces the star.
- **What if a miss lies between two blinks?** No one ellipse can honor both. The ellipse is fitted
  to the blinks, and the miss is marked as contradicted. So one false blink outweighs any number of
  misses: 70 km off a 100 km ball and beyond three misses, it gave a loose ellipse of 210 km.
- **Should a blink that fits no other be set aside?** Every blink is believed. Among seven, one
  that ended a minute late gave that ball a minimum size of 698 km, and hid another's offset clock.
  The ellipse was marked loose and rough, but the minimum size has no warning.
- **How sure must the minimum size be?** It allows one standard error at each end of a chord, so
  honest errors put it above the truth in up to 1 simulated event in 100. It can even exceed the
  major axis. A wider allowance would be safer, and would give smaller sizes.
- **How readily should a clock be flagged?** On simulated lumpy asteroids, an honest clock was
  flagged in up to one event in eight. Allowing more for bumps would miss more real offsets.
- **Should clocks be judged when there's no ellipse?** They aren't, even if three observers on one
  track agree and a fourth is a minute out.
- **May anyone join, and name anyone as an observer?** Today they may. One account can put 1,000
  events in the lists of 200 members, and nobody can remove them. They take about 30 MB of memory.
- **Does "kept to the millisecond" mean that finer times are rounded?** They are refused, since a
  sealed report can't be mended afterward.
- **Do leap seconds matter?** They aren't counted, so a blink that spans one comes out a second short.
- **Does any stored open event hold a blink timed outside the years 0 to 9999?** The first version
  took those. Such an event may never close, though other events still do. Nothing repairs it.

## What must always hold
1. Until the event closes, nobody else learns what I reported, not even the organizer.
2. Once I have sealed my report, nobody can change or remove it. My times come back to the
   millisecond, and a correction is shown beside them, never in their place.
3. An event stays open until everyone has reported or its deadline has come. After that it takes no
   report, and its result never changes.
4. The outline never reaches past someone who clearly saw no blink, outside those who saw one.
5. A clouded-out report makes no difference to the findings.
6. With fewer than three distinct crossings there is only a minimum size, and a wrong clock can't
   inflate it.
7. My clock is flagged only if most of those who saw a blink agree with each other and not with me.

## Other rules
- An event can't be edited, closed early or deleted. To mend a mistake, create another.
- An organizer may name any member as an observer, without asking. Accounts can't be deleted.
- Those who take part can see who has reported before the event closes. To anyone else, the event
  doesn't exist (404), even after it closes.
- A report that arrives at the deadline itself is late.
- Tracks are distinct if they're at least 1% of the median chord apart, and at least a meter.
- The minimum size is taken after moving each end of a chord inward by its uncertainty. With no
  blinks it's 0. A mistyped length or position can inflate it.
- The chords and the misses are listed even when there's no ellipse. Clocks are then not judged.
- An ellipse whose edge would lie over ten times the observed size beyond the chords is `open_ended`.
- An ellipse `is_loose` if, within two standard errors, an edge could move out by half of the width,
  the width could be halved, or the tilt could slide the edges by half of the central chord.
- A clock is flagged at four standard errors, which allow for the stated uncertainties and for the
  asteroid's roughness. That's taken to be at least 0.5% of the median chord. A flagged observer's
  chord length still counts toward the ellipse.
- A chord's weight falls with the square of its uncertainty and the roughness together. The roughness
  is measured mostly on the precise chords, so an imprecise observer's error doesn't raise it,
  unless fewer than three chords are precise.
- An offset that all clocks share can't be seen, and nor can one that only looks like a tilt. With
  three blinks, only an offset that no tilt could explain can be pinned on one clock.
- Times may have any UTC offset, and come back in UTC. Digits past the sixth decimal are ignored.
  Leap seconds aren't counted, so 23:59:60 is read as the next 00:00:00. A blink's times aren't
  compared with the server's clock.
- A miss `limits_ellipse` if the ellipse's edge comes within a meter of its track.
- Distances in the findings are rounded to the meter, and bearings to 0.01°.
- Limits: 200 observers an event, 1,000 events an organizer, 200 characters a title, positions within
  10,000 km on each axis, speeds of 0.001 to 500 km/s, the years 0 to 9999 for a blink's times, and
  1 ms to an hour for its length and for its uncertainty.

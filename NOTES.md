# Notes

## What must always hold
1. Until the event closes, nobody else learns what I reported, not even the organizer. So an
   open event's `sightings` are null for everyone, and no `with` lists it.
2. Once I have sealed my report, nobody can change or remove it. My times come back to the
   millisecond, and a correction is shown beside them, never in their place.
3. An event stays open until all of the observers that it names have reported, or its deadline has
   come. After that it takes no report, and its result never changes. A revision is published beside
   it.
4. The outline never reaches past someone who clearly saw no blink, outside those who saw one.
5. A clouded-out report makes no difference to the findings.
6. With fewer than three distinct crossings there is only a minimum size, and a wrong clock can't
   inflate it.
7. My clock is flagged only if most of those who are precise enough to tell agree with each other and
   not with me.
   - Someone can tell if my offset would be over four standard errors of their own chord's middle,
     roughness included. I count as one of them. So someone who times by eye counts for neither side
     about a clock that's a second out, but does count about one that's ten seconds out.
   - They're against me if their middle is within four standard errors of the line that they agree on,
     and nearer to it than to mine.
   - They have to flag my clock by themselves, which takes at least two distinct tracks.
8. A revision's findings are exactly what a new event with the same shadow and order of observers
   would give, if just the reports that the revision used were sealed there. So in a revision or a
   trial, rules 4 to 7 are about those reports: a miss that's set aside doesn't limit its outline.
9. Nobody but me can put other times or another position under my name. The organizer can only use
   my report, use one of my amendments, or visibly set it aside.
10. No amendment or revision ever changes or disappears.
11. An event's `sightings` agree with the reports that its result lists. Amendments and revisions
    don't alter them.
12. Paging through a filtered list gives me each matching event once, in the order of the full list,
    and only events that I take part in.
13. Any name that joining accepts can be named as an observer.
14. If all times are within their uncertainties of a plausible ellipse's true times, the clocks aren't
    said to disagree. A plausible one is at most twenty times as long as it is wide.

## Other rules

### Accounts, events and reports
- A name counts as an email address if it has an @, and doesn't begin with one. Accounts can't be
  renamed or deleted.
- An event can't be edited or deleted. To mend a mistake in it, create another.
- To anyone who takes no part, an event doesn't exist (404), even after it closes.
- A report that arrives at the deadline itself is late.
- Times may have any UTC offset, and come back in UTC. A blink's times aren't compared with the
  server's clock.
- There are at most 200 observers in an event, 1,000 events for an organizer and 200 characters in a
  title. Positions are within 10,000 km on each axis, and speeds are 0.001 to 500 km/s. A blink's times
  are in the years 0 to 9999, and its length and its uncertainty are each 1 ms to an hour.

### The findings
- An ellipse whose edge would lie over ten times the observed size beyond the chords is `open_ended`.
- An ellipse `is_loose` if, within two standard errors, an edge could move out by half of the width,
  the width could be halved, the length could be halved or grow by half, or the tilt could slide the
  edges by half of the length. The length is that of the central chord, along the shadow's path.
- If the chords' middles lie on a slope of over ten, the ellipse `is_loose`. It gets the gentlest
  slope within two standard errors of theirs, or ten if that's still steeper.
- A standard error allows for the stated uncertainty and the asteroid's roughness together, and a
  chord's weight falls with its square. The roughness is taken to be at least 0.5% of the median chord.
  It's measured mostly on the precise chords, so an imprecise observer's error doesn't raise it, unless
  fewer than three chords are precise.
- Observers who have no say under rule 7 still count toward the ellipse and the roughness. If it takes
  them to single out a clock, that clock isn't flagged. The ellipse's place and tilt leave it out, and
  the ellipse `has_unexplained_offsets`.
- A miss `limits_ellipse` if the ellipse's edge comes within a meter of its track.
- Distances are rounded to the meter, and bearings to 0.01°.

### Amendments, revisions and trials
- An amendment starts from the sealed report, and alone changes no findings. A `report` or a
  `clock_offset_ms` that's null counts as left out. A clouded-out report can't be amended, though it
  can be set aside.
- A revision or a trial starts from the sealed reports, and takes each observer once at most. A name
  in `set_aside` may be in any case, as when an event is created.
- Amendments and revisions are each numbered from 1 within their event. A refusal takes no number.
- An observer has 5 amendments in an event, and an event has 20 revisions. A reason has 1 to 500
  characters, and a clock offset is at most a day.
- An amendment, a revision or a trial is refused for the first of these that applies: the caller takes
  no part (404), the event is open (409), they aren't entitled (403), the contents are bad (400), or
  the quota is used up (409).

### Lists of events
- A `with` that's empty, sent twice or not exactly a kind's name gets 400.
- An event that closes while I page through a filtered list is only listed if I haven't yet passed
  its place.
- A `from` that isn't a `next` of that list gets its first page. But with a filter, the id of any of
  my events serves as one.

### Stated limits
README.md gives those of the minimum size, and how often an honest clock is flagged.
- The outline is that of the shadow on a flat map. It is the asteroid's own only if the star is
  overhead, or the observers give positions that are already projected onto the plane that faces it.
- The ellipse is fitted to the blinks, even across misses that they contradict. So one false blink
  outweighs any number of misses.
- A false miss just outside the last blink is believed, and can squeeze the ellipse without making it
  loose.
- An offset that all clocks share can't be seen, and nor can one that only looks like a tilt. So the
  wrong clock of an observer who stands far from all the others can distort the ellipse, with no flag
  and no warning. An offset of about four standard errors can pass for a tilt too, and then an honest
  neighbor at the edge may be flagged in its place.
- With three blinks, only an offset that no tilt could explain can be pinned on one clock. Two wrong
  clocks of three can give a wrong correction, with no warning.
- When there's no ellipse, the chords and the misses are still listed, but no clock is judged. That's
  so even if three observers on one track agree and a fourth is a minute out.
- Anyone may join, and name any member as an observer without asking. One account can put 1,000 events
  in the lists of 200 members, and nobody can remove them. They take about 30 MB of memory.
- A time that's finer than a millisecond is refused, and not rounded, though digits past the sixth
  decimal are ignored.
- Leap seconds aren't counted, so 23:59:60 is read as the next 00:00:00. A blink that spans one comes
  out a second short, and is refused if that leaves it no length.

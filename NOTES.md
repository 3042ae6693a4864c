# Notes

## Open questions
- **Who are "all", and what if one never reports?** The organizer names the observers and a
  deadline when creating the event. It closes with the last report, or else at the deadline.
- **Is the map the ground or the sky?** The spec gives no height for the star, so the outline is
  that of the shadow on a flat map. It is the asteroid's own only if the star is overhead, or the
  observers give positions that are already projected onto the plane that faces the star.
- **What if a miss lies between two blinks?** No one ellipse can honor both. The ellipse is fitted
  to the blinks, and the miss is marked as contradicted.
- **Does "kept to the millisecond" mean that finer times are rounded?** They are refused, since a
  sealed report can't be mended afterward.

## What must always hold
1. Until the event closes, nobody else learns what I reported, not even the organizer.
2. Once I have sealed my report, nobody can change or remove it. My times come back to the
   millisecond, and a correction is shown beside them, never in their place.
3. An event stays open until everyone has reported or its deadline has come. After that it takes no
   report, and its result never changes.
4. The outline never reaches past someone who clearly saw no blink, outside those who saw one.
5. A clouded-out report makes no difference to the findings.
6. With fewer than three distinct crossings there is only a minimum size, and a wrong clock can't
   inflate it.
7. My clock is flagged only if most of those who saw a blink agree with each other and not with me.

# Reviews

## 2027-01-09, at a1a9b71

Everything here was run over HTTP against the built server. Times are seconds after
2027-01-08T03:00:00Z. In each example the shadow heads to 90°, and everyone stands at `east_km` 0.

### What was tried
- Strangers on the event routes, repeats with and without a key, races for both quotas, odd names,
  times and queries, paging with each filter, and deadlines with the server up and down.
- A kill while 8 callers report, files cut short, a linked data folder, a second server on the same
  data, and data that the first release wrote.
- About 200,000 events from known ellipses, with exact, noisy and offset clocks, and 35,000 with
  extreme values and up to 200 observers.

Nothing was lost or leaked, and nothing panicked or was slow. The tallies and the filter were right.

### Bugs, worst first

**1. An ellipse can be nearly three times too long, with no warning, from honest reports.** The
asteroid is a ball 30 km across, at 20 km/s. Two precise observers are near its edges, and one who
times by eye is in the middle.

| `north_km` | Vanished | Reappeared | `uncertainty_ms` |
|-|-|-|-|
| -14 | 9.731 | 10.269 | 20 |
| 14 | 9.731 | 10.269 | 20 |
| 0 | 8.000 | 12.000 | 1000 |

- Right: an ellipse with a warning. The middle blink's true times are 9.250 and 10.750, so its length
  is 1.8 standard errors out, and the 30 km ball still fits within two. README.md says that an ellipse
  which isn't loose is seldom out by a factor of two, if the reports are honest.
- Got: 80 by 28.257 km, with `is_loose` and `has_unexplained_offsets` false and `roughness_km` 0.054.
- The true times give 30 by 30 km, and that one is called loose. In 1,000 events with these stations
  and random errors of the stated size, 89 ellipses weren't loose, and **all 89 were over 60 km
  long**. With randomly placed observers it's rare. NOTES.md's rule for `is_loose` is met as it's
  written, since it speaks only of width and tilt.

**2. Someone who joins under an email address can never be an observer.** `POST /join` with the name
`ann@x.org` (or `ann@home`), and then `POST /events` with `"observers":["ann@x.org"]`, as her or as
anyone else.
- Right: 201, since NOTES.md says that an organizer may name any member. Or else joining should
  refuse the name.
- Got: joining and logging in both give 200, and a second join gives 409 `taken`. But the event gets
  400, "observers[0]: Nobody has that name." Her id doesn't work either. Her account is marked
  `unconfirmed`, and no route confirms or renames it.

**3. Clocks that agree within their uncertainties are said to disagree.** The same ball and speed,
with misses at `north_km` -20 and 20, and three blinks, each with an `uncertainty_ms` of 300.

| `north_km` | Vanished | Reappeared |
|-|-|-|
| -0.4 | 9.000 | 10.500 |
| 0 | 9.250 | 10.750 |
| 0.4 | 9.500 | 11.000 |

- Right: a loose ellipse, or some other reason for giving none. Every time is within 250 ms of the
  truth, which is under one standard error. README.md says that `clocks_disagree` means that they
  disagree widely.
- Got: no ellipse, and `why_no_ellipse` is `clocks_disagree`. With the middle row's times for all
  three, it gives a loose ellipse of 40 by 30 km. It came up in 35 of about 40,000 simulated events
  that had imprecise observers and no offset clock.

### Known gaps that could hurt, for the owner to decide
NOTES.md states each of these, so they aren't counted as bugs. The first three use a ball 100 km
across, at 10 km/s.
- **A lone observer's wrong clock passes for a tilt.** With blinks at 30, 30, 30 and 32 km, and one at
  -40 km whose clock is 5 s ahead, the ellipse is 142 by 71 km, with no flag and no warning. No other
  report checks that clock, and the result doesn't say so.
- **Two wrong clocks of three give a wrong correction.** With blinks at -30, 0 and 30 km, the second
  2 s ahead and the third an hour, the third is corrected by 3,596 s. The ellipse is 139 by 72 km,
  with no warning.
- **Every blink is believed.** One that ended a minute late gave a minimum size of 700 km. A false one
  beyond three misses gave 155 km, and a loose ellipse across all three. The minimum size has no warning.
- **No ellipse, no flags.** Of four observers on one track, one who is a minute out isn't flagged.
- **A leap second shortens a blink.** One from 23:59:60.5 to 00:00:00.2 is refused. 23:59:60.2 comes back
  as 00:00:00.2.
- **Anyone can flood others' lists.** A new account put 1,000 events in 200 members' lists in a second,
  and they can't remove them.

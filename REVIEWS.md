# Reviews

## 2027-01-09, at a1a9b71

Everything here was run over HTTP against the built server. Times are seconds after
2027-01-08T03:00:00Z. In each example the shadow heads to 90°, and everyone stands at `east_km` 0.

### What was tried
- Strangers on the event routes, repeats with and without a key, races for both quotas, odd names,
  times and queries, paging with each filter, and deadlines with the server up and down.
- A kill while 8 callers report, files cut short, a linked data folder, a second server on the same
  data, and data that the first release wrote.
- About 200,000 events from known ellipses, with exact, noisy and offset clocks, and 35,000 with
  extreme values and up to 200 observers.

Nothing was lost or leaked, and nothing panicked or was slow. The tallies and the filter were right.

### Bugs, worst first

**1. An ellipse can be nearly three times too long, with no warning, from honest reports.** The
asteroid is a ball 30 km across, at 20 km/s. Two precise observers are near its edges, and one who
times by eye is in the middle.

| `north_km` | Vanished | Reappeared | `uncertainty_ms` |
|-|-|-|-|
| -14 | 9.731 | 10.269 | 20 |
| 14 | 9.731 | 10.269 | 20 |
| 0 | 8.000 | 12.000 | 1000 |

- Right: an ellipse with a warning. The middle blink's true times are 9.250 and 10.750, so its length
  is 1.8 standard errors out, and the 30 km ball still fits within two. README.md says that an ellipse
  which isn't loose is seldom out by a factor of two, if the reports are honest.
- Got: 80 by 28.257 km, with `is_loose` and `has_unexplained_offsets` false and `roughness_km` 0.054.
- The true times give 30 by 30 km, and that one is called loose. In 1,000 events with these stations
  and random errors of the stated size, 89 ellipses weren't loose, and **all 89 were over 60 km
  long**. With randomly placed observers it's rare. NOTES.md's rule for `is_loose` is met as it's
  written, since it speaks only of width and tilt.

**2. Someone who joins under an email address can never be an observer.** `POST /join` with the name
`ann@x.org` (or `ann@home`), and then `POST /events` with `"observers":["ann@x.org"]`, as her or as
anyone else.
- Right: 201, since NOTES.md says that an organizer may name any member. Or else joining should
  refuse the name.
- Got: joining and logging in both give 200, and a second join gives 409 `taken`. But the event gets
  400, "observers[0]: Nobody has that name." Her id doesn't work either. Her account is marked
  `unconfirmed`, and no route confirms or renames it.

**3. Clocks that agree within their uncertainties are said to disagree.** The same ball and speed,
with misses at `north_km` -20 and 20, and three blinks, each with an `uncertainty_ms` of 300.

| `north_km` | Vanished | Reappeared |
|-|-|-|
| -0.4 | 9.000 | 10.500 |
| 0 | 9.250 | 10.750 |
| 0.4 | 9.500 | 11.000 |

- Right: a loose ellipse, or some other reason for giving none. Every time is within 250 ms of the
  truth, which is under one standard error. README.md says that `clocks_disagree` means that they
  disagree widely.
- Got: no ellipse, and `why_no_ellipse` is `clocks_disagree`. With the middle row's times for all
  three, it gives a loose ellipse of 40 by 30 km. It came up in 35 of about 40,000 simulated events
  that had imprecise observers and no offset clock.

### Known gaps that could hurt, for the owner to decide
NOTES.md states each of these, so they aren't counted as bugs. The first three use a ball 100 km
across, at 10 km/s.
- **A lone observer's wrong clock passes for a tilt.** With blinks at 30, 30, 30 and 32 km, and one at
  -40 km whose clock is 5 s ahead, the ellipse is 142 by 71 km, with no flag and no warning. No other
  report checks that clock, and the result doesn't say so.
- **Two wrong clocks of three give a wrong correction.** With blinks at -30, 0 and 30 km, the second
  2 s ahead and the third an hour, the third is corrected by 3,596 s. The ellipse is 139 by 72 km,
  with no warning.
- **Every blink is believed.** One that ended a minute late gave a minimum size of 700 km. A false one
  beyond three misses gave 155 km, and a loose ellipse across all three. The minimum size has no warning.
- **No ellipse, no flags.** Of four observers on one track, one who is a minute out isn't flagged.
- **A leap second shortens a blink.** One from 23:59:60.5 to 00:00:00.2 is refused. 23:59:60.2 comes back
  as 00:00:00.2.
- **Anyone can flood others' lists.** A new account put 1,000 events in 200 members' lists in a second,
  and they can't remove them.

## 2027-01-09, a second review, at 8095796

The code hasn't changed since the review above, so its bugs are still open. This one was also run over
HTTP, and its examples use the same times, heading and `east_km`.

### What was tried
- Odd bodies for amendments, trials and revisions, names that differ by case or Unicode form, a key
  reused on another route, logging out, and README.md's examples.
- The order of 1,000 amendments, retrying a 770 KB revision after a kill, 250 events of 200 observers
  with one deadline, and a file size limit that stops the writes, also while a deadline passes.
- About 70,000 fits: mixed precisions, grazing and clustered observers, lumpy asteroids, one clock's
  offset raised in small steps, and the same reports reordered, mirrored and turned.

Nothing was lost or leaked, and nothing panicked or was slow. All three bugs are in the findings.

### Bugs, worst first

**1. The minimum size is above the truth far more often than NOTES.md says.** The asteroid is a ball
30 km across, at 20 km/s. Observers are evenly spaced from `north_km` -12 to 12, their clocks are right,
and each time has a normal error of just the stated size. Each row is 1,000 events.

| Observers | `uncertainty_ms` | Minimum over 30 km | Over 33 km | Largest |
|-|-|-|-|-|
| 5 | 100 | 138 | 8 | 36.02 km |
| 10 | 100 | 286 | 19 | 34.3 km |
| 10 | 200 | 351 | 89 | 39.66 km |
| 25 | 200 | 762 | 288 | 43.86 km |

- Right: about 10 events a row at most. NOTES.md's stated limit is that honest errors put it above the
  truth "in up to 1 simulated event in 100".
- Got: 14% to 76%, and more observers make it worse. For a 30 by 15 km ellipse, row three gives 5%.
- One event shows it. Take blinks at ±12 km (9.550 to 10.450) and ±9 km (9.400 to 10.600), each within
  10 ms, and one at 0 km (8.500 to 11.500) within 500 ms, whose ends are each 1.5 standard errors out.
  The minimum size is 40 km, beside an ellipse of 30.032 by 29.976 km. The formula is as documented.

**2. A right clock is flagged when only two of seven disagree with it.** The asteroid is a ball 100 km
across, at 10 km/s. Five observers have exactly the true times, and two share a clock that's 1 s ahead.

| `north_km` | Vanished | Reappeared | `uncertainty_ms` | Clock |
|-|-|-|-|-|
| 0 | 5.000 | 15.000 | 10 | right |
| -14 and 14 | 6.200 | 15.800 | 10 | 1 s ahead |
| -30 and 30 | 6.000 | 14.000 | 1000 | right |
| -40 and 40 | 7.000 | 13.000 | 1000 | right |

- Right: no flag on the observer at 0 km. NOTES.md's rule 7 is that my clock is flagged only if most of
  those who saw a blink agree with each other "and not with me". Here four of the other six agree with
  her to the millisecond.
- Got: hers is the only correction, of -996 ms, and there's no warning. Her four supporters are what
  gets her flagged: a trial that sets them aside flags nobody, and has `has_unexplained_offsets`.
- It also happens when ten of the other twelve agree with her, within 500 ms, and the two are 300 ms
  ahead. The proved rule in README.md is met, since it leaves out "and not with me".

**3. One clock that's half a second out can cost seven observers their ellipse.** The 30 km ball again,
at 20 km/s, and every `uncertainty_ms` is 100. The clock at -9 km is 500 ms ahead, and every other time
is within 100 ms of the truth.

| `north_km` | -12 | -9 | -5 | 0 | 5 | 9 | 12 |
|-|-|-|-|-|-|-|-|
| Vanished | 9.450 | 9.900 | 9.393 | 9.350 | 9.193 | 9.350 | 9.450 |
| Reappeared | 10.350 | 11.100 | 10.807 | 10.850 | 10.607 | 10.550 | 10.350 |

- Right: an ellipse, with that clock flagged or with `has_unexplained_offsets`. Six of the seven agree,
  and README.md keeps `clocks_disagree` for clocks that disagree widely.
- Got: no ellipse, and `clocks_disagree`. With that clock 600 ms ahead, it's flagged and the ellipse is
  31 by 29 km. At 400 ms, the honest observer at -12 km is flagged instead, and it's 37 by 24 km, with
  no warning.
- It's rare. With 10 or 20 observers and one clock 200 to 500 ms out, it cost at most 4 events in 300.
  Unlike the first review's bug 3, the observers are well spread, and one clock really is wrong.

### A known gap that could hurt, for the owner to decide
- **A false miss just outside the last blink is believed.** Take the 100 km ball, with exact blinks every
  5 km from -45 to 30. A miss at 30 km is `contradicted`, and the ellipse is right. One at 30.005 km, as
  from a second telescope at that site, makes it 105 by 77 km and not loose. Only a `roughness_km` of 19
  hints at it. Rule 4 asks for this, though two blinks that close would count as one track.

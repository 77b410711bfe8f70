# Reviews

## 2027-01-07, after pilotage (6b724b2)

Places are (miles east, miles north) of 50°N 3°W. Unless it says otherwise, each input is case 1 of
the pilotage ticket: the sloop, an offing of 1, an inlet half a mile wide, a berth at (0, 3) with 5
miles of pilotage, and the other end at (0, -20). The wind is steady for 48 hours, with no current.

### Bug

**A route through an inlet lies hove to for hours, in weather that never changes.**
- Input: case 1, with 14 knots from 165 degrees.
- Right answer: an arrival in 7.33 hours or less. Nothing can be gained by waiting in a steady wind and
  still water. The library's own headings, with the waits taken out, arrive then, and pass
  `keeps_the_rules` in hosts/c/skipper.h. README.md allows for missing a tight way, but this one was
  found. The losses that it gives are for a few miles in a shifting or dying wind.
- What it did: it arrives after 9.00 hours. It heaves to for 50 minutes at the berth, and for 50 more
  at (-0.10, 0.36), which is 0.15 miles from the shore.
- With a forecast of 8 hours it's `outlasts_forecast`, with 4 miles to go, though it could arrive.
- The worst that I saw was homeward, in an inlet 0.6 miles wide, with 8 knots from 20 degrees. It takes
  12.40 hours, of which 4.33 are hove to inside the inlet. Without those it takes 8.07.
- It isn't new with pilotage: an offing of 0.1 and no pilotage gives the same 9.00 hours. I tried 228
  beats through inlets 0.5 and 0.6 miles wide. Of the 125 that arrived, 13 waited over half an hour.

### For the owner to decide

README.md or NOTES.md names each of these gaps. This is what they can cost.

1. **Replans can turn pilotage's 0.1 miles into less.** Each replan is eased to half of the boat's
   distance from land, so each keeps the rule, but the passage doesn't. Bound for (8, -1.5) in 14 knots
   from the north, and replanning every minute, the boat passes the inlet's mouth at 0.046 miles. The
   destination's pilotage does it too. From (0, -10) to (0, -1.5) with 10 miles of it, in 14 knots from
   the west, the boat passes an island of radius 2 at (0, -5) at 0.079 miles. With none, it keeps 1.00.
   Should the ticket's "never within 0.1 miles" hold over a whole passage?
2. **The start's pilotage follows the boat** (open question 2). A boat left from 0.2 miles off an island
   of radius 15, to sail round it with 10 miles of pilotage, and replanned every ten minutes. It was
   within 0.15 miles of the shore when 22 miles from its berth.
3. **A replan at sea can throw away the plan's short cut** (open question 1). Take a wall from (0, -20)
   to (0, 20), with a gap of 0.6 miles in the middle, and 14 knots from the north. From (-3, 0) to
   (10, 0), with 5 miles at the start, `plan` takes 1.85 hours. `replan` takes 9.24, from the same place
   and time. In one drawn inlet 1.4 miles wide, a boat with 39 minutes to go was told to heave to for
   over 8 hours. Nothing in the outcome says that pilotage would be much quicker.
4. **A headwind in the inlet is blamed on the forecast.** In 14 knots, case 1 is `outlasts_forecast`
   with the wind from 150 to 210 degrees, and homeward from 330 to 30, tried every 10 degrees. From 180,
   its route is to lie at the berth for 48 hours. In that wind, inlets 0.8, 1.0 and 1.1 miles wide are
   missed too, though README.md only warns of a harbor under a mile across, and a strait with 0.4 miles
   between its offings. The boat gets out if it may motor.

### What else was tried, with no bug found

All of it was through C callers, and drawn routes were steered by hosts/c/skipper.h.
- About 1,300 drawn coasts with straight and bent inlets, rocks, tides and engines, up to 84 degrees of
  latitude and across both meridians. Each was tried with pilotage and without, and each arrival was
  replanned from two places on its route. Pilotage never lost an arrival, or made one much later.
- About 4,300 drawn extremes: offings of 0.1 and 20, ends within a meter of land, 20-knot engines,
  turns of 0 and 599 seconds, calms, global grids, and departures in the forecast's last minutes.
  None panicked. Two were late with a turn, by 1 and 3 seconds more than skipper.h allows. One crossed
  a coast that it began within 10 cm of, which is the rounding of a position.
- Inlets on each side of 0.2 miles wide, and pilotage on each side of just enough. Departures that are
  repeated, unsorted or far outside the forecast. An inlet in a coast of 200,000 points, where the
  slowest call took 19 seconds.

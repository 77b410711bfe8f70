# Reviews

## 2027-01-07, after pilotage (6b724b2)

Places are (miles east, miles north) of 50°N 3°W. Unless it says otherwise, each input is case 1 of
the pilotage ticket: the sloop, an offing of 1, an inlet half a mile wide, a berth at (0, 3) with 5
miles of pilotage, and the other end at (0, -20). The wind is steady for 48 hours, with no current.

### Bug

**A route through an inlet lies hove to for hours, in weather that never changes.**
- Input: case 1, with 14 knots from 165 degrees.
- Right answer: an arrival in 7.33 hours or less. Nothing can be gained by waiting in a steady wind and
  still water. The library's own headings, with the waits taken out, arrive then, and pass
  `keeps_the_rules` in hosts/c/skipper.h. README.md allows for missing a tight way, but this one was
  found. The losses that it gives are for a few miles in a shifting or dying wind.
- What it did: it arrives after 9.00 hours. It heaves to for 50 minutes at the berth, and for 50 more
  at (-0.10, 0.36), which is 0.15 miles from the shore.
- With a forecast of 8 hours it's `outlasts_forecast`, with 4 miles to go, though it could arrive.
- The worst that I saw was homeward, in an inlet 0.6 miles wide, with 8 knots from 20 degrees. It takes
  12.40 hours, of which 4.33 are hove to inside the inlet. Without those it takes 8.07.
- It isn't new with pilotage: an offing of 0.1 and no pilotage gives the same 9.00 hours. I tried 228
  beats through inlets 0.5 and 0.6 miles wide. Of the 125 that arrived, 13 waited over half an hour.

### For the owner to decide

README.md or NOTES.md names each of these gaps. This is what they can cost.

1. **Replans can turn pilotage's 0.1 miles into less.** Each replan is eased to half of the boat's
   distance from land, so each keeps the rule, but the passage doesn't. Bound for (8, -1.5) in 14 knots
   from the north, and replanning every minute, the boat passes the inlet's mouth at 0.046 miles. The
   destination's pilotage does it too. From (0, -10) to (0, -1.5) with 10 miles of it, in 14 knots from
   the west, the boat passes an island of radius 2 at (0, -5) at 0.079 miles. With none, it keeps 1.00.
   Should the ticket's "never within 0.1 miles" hold over a whole passage?
2. **The start's pilotage follows the boat** (open question 2). A boat left from 0.2 miles off an island
   of radius 15, to sail round it with 10 miles of pilotage, and replanned every ten minutes. It was
   within 0.15 miles of the shore when 22 miles from its berth.
3. **A replan at sea can throw away the plan's short cut** (open question 1). Take a wall from (0, -20)
   to (0, 20), with a gap of 0.6 miles in the middle, and 14 knots from the north. From (-3, 0) to
   (10, 0), with 5 miles at the start, `plan` takes 1.85 hours. `replan` takes 9.24, from the same place
   and time. In one drawn inlet 1.4 miles wide, a boat with 39 minutes to go was told to heave to for
   over 8 hours. Nothing in the outcome says that pilotage would be much quicker.
4. **A headwind in the inlet is blamed on the forecast.** In 14 knots, case 1 is `outlasts_forecast`
   with the wind from 150 to 210 degrees, and homeward from 330 to 30, tried every 10 degrees. From 180,
   its route is to lie at the berth for 48 hours. In that wind, inlets 0.8, 1.0 and 1.1 miles wide are
   missed too, though README.md only warns of a harbor under a mile across, and a strait with 0.4 miles
   between its offings. The boat gets out if it may motor.

### What else was tried, with no bug found

All of it was through C callers, and drawn routes were steered by hosts/c/skipper.h.
- About 1,300 drawn coasts with straight and bent inlets, rocks, tides and engines, up to 84 degrees of
  latitude and across both meridians. Each was tried with pilotage and without, and each arrival was
  replanned from two places on its route. Pilotage never lost an arrival, or made one much later.
- About 4,300 drawn extremes: offings of 0.1 and 20, ends within a meter of land, 20-knot engines,
  turns of 0 and 599 seconds, calms, global grids, and departures in the forecast's last minutes.
  None panicked. Two were late with a turn, by 1 and 3 seconds more than skipper.h allows. One crossed
  a coast that it began within 10 cm of, which is the rounding of a position.
- Inlets on each side of 0.2 miles wide, and pilotage on each side of just enough. Departures that are
  repeated, unsorted or far outside the forecast. An inlet in a coast of 200,000 points, where the
  slowest call took 19 seconds.

## 2027-01-07, second review: long passages (f11ff37)

The review above kept to inlets and pilotage, so this one went to sea. Places are as above. Unless it
says otherwise, the boat is the sloop, with a wind limit of 25, an offing of 1, no engine and no
pilotage, and there's no current.

### Bug

**A long beat up a sound 12 miles wide is lost, and the boat is told to heave to for four days.**
- Input: a forecast that covers 200 miles each way for 120 hours, with a steady 14 knots from 350
  degrees. The two coasts are (-5, -100), (0, -100), (0, 220), (-5, 220) and (12, -220), (17, -220),
  (17, 0), (12, 0). Plan from (-20, 0) to (32, -100), at hour 0. The way is south round the first
  headland, 100 miles north between the two, and south again round the second.
- Right answer: an arrival in 63.28 hours or less. The library finds that itself if it's asked in three
  parts, by way of (-2.5, -102.2) and (14.5, 2.2). Joined into one route, those legs pass
  `keeps_the_rules` in hosts/c/skipper.h for the whole request. This isn't one of README.md's tight
  ways, since there are 10 miles between the offings.
- What it did: `outlasts_forecast`. The route sails for 21 hours to (11.03, -100.26), at the mouth of
  the sound, and lies hove to there for 99. A forecast of 16 days doesn't help, and nor does a 6-knot
  engine with 10 hours of fuel and a limit of 8 knots.
- It's also `outlasts_forecast` with the wind from 345, 355, 5 and 10 degrees. Close to those, it arrives
  far later than README.md's 2% leads one to expect, with no warning:

  | Wind from | `plan` | In three parts |
  |-|-|-|
  | 340 | 74.18 hours, with 86 tacks and 9.67 hours hove to | 60.80, with 6 tacks |
  | 0 | 73.39 | 63.87 |
  | 15 | 76.50, with 7.67 hours hove to | 61.26 |

- Smaller and wider sounds lose time too. With the wind from 0, it's 43.53 hours against 39.46 if each
  -100 above is -60, and 70.90 against 63.69 if the second coast and the destination are 8 miles further
  east. The worst drawn one that arrived took 84.91 against 66.08. A beam wind or a fair wind in the
  sound lost 1% or less, and so did a beat round one wide headland.

### For the owner to decide

README.md or NOTES.md names each of these gaps. This is what they can cost.

1. **A route that outlasts the forecast can waste all of it.** The coast is (-5, -80), (5, -80),
   (5, 220), (-5, 220), and the wind 14 knots from the west. From (-20, 0) to (20, 0) takes 25.33 hours,
   round the headland. With an 18-hour forecast, the route goes to a mile off the near shore, which is a
   lee shore, and heaves to for 14.83 hours. A boat that follows it and then replans in a longer forecast
   arrives at 43.46. Should "nearest" be measured by water?
2. **One windy last frame takes away three days of route.** From (-300, 0) to (300, 0) in open water,
   the wind is 14 knots from the south in hourly frames, but 30 everywhere in the last, at hour 72.
   That's `no_safe_route`, with no route and no time for the trouble. Without that frame, there's a route
   of 498 miles. Should the safe part be given?
3. **A boat that's caught out gets no way out.** In 25.1 knots, with 14 knots only 10 miles ahead on its
   way, `replan` gives `too_windy_to_start`. The outcome doesn't say what limit would do. Raising the
   limit raises it for the rest of the passage too.

### What else was tried, with no bug found

All of it was through C callers and a release build. Nothing panicked. In the first four groups, each
case's own routes were steered by a copy of hosts/c/skipper.h that takes any boat, and none broke a rule.
- 287 drawn seas with moving lows, islands, tides and engines, and six boats: slow, fast, poor to
  windward, and with tables that begin at 0 degrees or end at 150. A higher wind limit, a smaller offing,
  more fuel, an earlier start in still water, or a replan from the route never lost an arrival, or more
  than half an hour and 5%.
- 176 tidal gates with streams of 2 to 8 knots, at five departures each. All arrived, and none was
  overtaken by more than half an hour.
- 131 seas with passing gales, each also planned with lower limits and later starts.
- 201 ocean passages up to 83 degrees of latitude, each also moved across the 180th meridian, and
  mirrored into the south across Greenwich. The three always had the same outcome and time.
- 66 waits of up to three days for a gale to leave a cape. Leaving early cost 0.52 hours at most.
- Wind or current every kilometer, frames every 15 minutes, and a table of 181 angles by 60 winds. A
  passage of 180 miles took under 3 seconds to plan, and `keep_going` was called about every 0.1.

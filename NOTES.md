# Notes

## Open questions
None.

## Rules that must always hold
1. **My route never crosses land,** however thin the land is, and wherever the hours fall or my
   forecast's longitudes begin. Nor does my boat touch land if I steer the headings, even in its
   first and last minutes beside a quay.
2. **I'm never sent into more wind than I said I'd accept,** even between the hourly points or
   across a global grid's join, and neither is a boat that steers the headings.
3. **If I sail the headings through the same forecast, I'm where I was promised, when I was
   promised:** within 0.05 miles of each leg's end.
4. **I'm never promised an arrival that the forecast doesn't reach.** A passage that outlasts the
   forecast says so.
5. **A detour isn't thrown away for looking slow today** when it catches better wind tomorrow.
6. **The departure that I'm told is best really is the best** of those that arrive.
7. **When I cancel, planning stops,** even while a finished route is being checked, and half a plan
   is never passed off as a whole one.
8. **Away from the two ends, my route keeps the offing that I asked for,** at every place on it.
   README.md says how it's eased near them.
9. **I'm told that there's no way by water only when there's none,** however long or tight it is.
10. **Replanning at sea never gives away offing that my boat could keep.** README.md says when it can't.
    That's so whatever pilotage the start has. A replan's arrival comes before its offing.
11. **I'm never planned to motor for longer than my fuel lasts, or in more wind than I said I'd motor
    in.** That wind is measured as a leg's peak wind is, and never raises the crew's limit.
12. **Having an engine never loses me an arrival.** Nor does it make one later, unless that's what
    keeps the offing in a replan at sea.
13. **Pilotage never takes me within 0.1 miles of land,** except where I could go without it. Outside
    both of its distances, it changes nothing about the offing.
14. **However often I replan, I'm not led within 0.1 miles of land,** except near a destination that's
    close to it, or when nothing else arrives.
15. **In a steady wind and still water, a route that arrives never heaves to.**

## Other rules
- A boat has arrived when it's within 0.1 miles of the destination, with no land between.
- However far the offing is eased, the track leaves room for the boat to be off it. That's nothing in
  steady weather, and about 0.015 miles after changing weather. So a route may stop short of a berth
  that's hard by a quay, or find a very narrow harbor closed.
- A boat is at sea if it's no more than a meter short of half its offing from land.
- A replan at sea that doesn't arrive is searched again with the offing eased, and then again with
  the start's pilotage. If those or any other replan's could come within 0.1 miles of land, they're
  first made keeping that, so it's given up last. Progress starts over each time. The destination's
  pilotage holds in all of those searches.
- In a replan, what's eased around the destination only goes under 0.1 miles within half a mile of it.
- If a route's headings wouldn't do as they promise, that departure is searched again with more
  care, and its progress starts over. If they still wouldn't, that search gives `no_safe_route`.
- For a boat that's already at its destination, the progress that's repeated is its departure.
- The limit is on the forecast's wind, over the ground. It's interpolated from the speeds at the
  grid's nodes, so opposing gales don't cancel, and it also holds a quarter of a mile around the
  track. A leg's `peak_wind` and the roughest stretch are measured the same way.
- A node's wind is rounded up to a hundredth of a knot, after being let off 0.0001 knots for the
  rounding in the caller's floats.
- The roughest stretch is the time around the route's most wind that stays within a knot of it.
- The skipper gives an offing of 0.1 to 20 miles, and a pilotage distance of 0 to 10 for each end.
- Pilotage covers all of the water within its distance, even on the far side of a headland, and
  whichever end the boat is making for.
- The ways by water are surveyed before the first search, and that departure's progress is repeated
  meanwhile. If there's none, no departure is searched.
- Both ends have to be inside both forecasts, and a route never leaves them.
- The rounding that's allowed in a global grid's width is 0.005 degrees, or a quarter of its spacing
  if that's less. Its `east` may be past 360. A grid with no width, such as from 20 to 20 or from 180
  to -180, is refused: write 20 to 380.
- A grid is evenly spaced in time too, lies within 85 degrees of the equator, and has at most
  2^20 + 1 nodes each way. Missing data is refused, so give a current of 0 over land.
- Everything inside a coast is land. There are no lakes, depths or tidal heights.
- A coast that circles the globe has its land to the south, so it can't be the edge of the Arctic ice.
- A turn is a tack if the new heading has the wind forward of the beam, and a gybe otherwise. A wind
  shift can cause one. The wind has to be 3 degrees over the other side before it counts.
- A turn that a shift causes begins as the wind crosses. If it mightn't fit in what's left of a
  ten-minute step, it waits for the next, and isn't made if it's no longer needed then. A wind that
  crosses and comes back between two samples, which are up to five minutes apart, goes unnoticed.
- On a long way round the land, asking once is within 5% of asking in parts.
- The rule for a replan's first turn also chooses among routes that outlast the forecast, by the miles
  that the boat would sail in those minutes. It doesn't apply to a turn that a wind shift causes.
- Where two routes are nearly level, the one with fewer turns and changes of course is preferred.
- A boat that's already in more wind than its limit, or within a quarter of a mile of it, gets
  `too_windy_to_start`, even from `replan`. Only the skipper may raise the limit.
- If departures tie, the one that leaves first is named.
- If neither the route under sail nor the one with the engine arrives, the one that ends nearer by
  water is given, even if it burns all of the fuel. If they tie, it's the one under sail.
- A route under engine that outlasts the forecast is given in place of `no_safe_route`.
- Of two boats that are nearly level, the one that has motored less is preferred, by 1% of its miles
  under engine. But any gain in the arrival, however small, is taken over the route under sail.
- A replan knows nothing of a run that's under way, so its first run lasts ten minutes too.
- If a route under engine fails its rehearsal twice, the outcome under sail is given.

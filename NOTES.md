# Notes

## Open questions
None.

## Rules that must always hold
1. **My route never crosses land,** however thin the land is, and wherever the hours fall or my
   forecast's longitudes begin. Nor does my boat touch land if I steer the headings, even in its
   first and last minutes beside a quay.
2. **I'm never sent into more wind than I said I'd accept,** even between the hourly points or
   across a global grid's join, and neither is a boat that steers the headings.
3. **If I sail the headings through the same forecast, I'm where I was promised, when I was
   promised:** within 0.05 miles of each leg's end.
4. **I'm never promised an arrival that the forecast doesn't reach.** A passage that outlasts the
   forecast says so.
5. **A detour isn't thrown away for looking slow today** when it catches better wind tomorrow.
6. **The departure that I'm told is best really is the best** of those that arrive.
7. **When I cancel, planning stops,** even while a finished route is being checked, and half a plan
   is never passed off as a whole one.
8. **Every place on my route keeps the offing that I asked for,** except as README.md eases it near
   the ends. Pilotage only eases it within its distances, and never to under 0.1 miles, except where I
   could go without it.
9. **I'm told that there's no way by water only when there's none,** however long or tight it is.
10. **Replanning never gives away room that my boat could keep,** however often I do it and whatever
    pilotage the start has. At sea that's my offing, and anywhere it's 0.1 miles, except near a
    destination that's close to land. Only an arrival comes first, as README.md says.
11. **I'm never planned to motor for longer than my fuel lasts, or in more wind than I said I'd motor
    in.** That limit never raises the crew's.
12. **Having an engine never loses me an arrival.** Nor does it make one later, unless that's what
    keeps the offing in a replan at sea.
13. **In a steady wind and still water, a route that arrives never heaves to.**

## Other rules
Forecasts and coasts:
- Both ends have to be inside both forecasts, and a route never leaves them.
- A grid is evenly spaced in time too, lies within 85 degrees of the equator, and has at most
  2^20 + 1 nodes each way. Missing data is refused, so give a current of 0 over land.
- A global grid's width may be out by 0.005 degrees, or a quarter of its spacing if that's less, and
  its `east` may be past 360. Its join is interpolated like any other cell, and if its first and last
  columns lie on each other, the first one's values count. A grid with no width, such as from 20 to 20
  or from 180 to -180, is refused: write 20 to 380.
- Everything inside a coast is land. There are no lakes, depths or tidal heights. A coast that circles
  the globe has its land to the south, so it can't be the edge of the Arctic ice.

Wind:
- The crew's limit, the engine's limit, a leg's `peak_wind` and the roughest stretch all go by the
  forecast's wind, over the ground and within a quarter of a mile of the track. It's interpolated from
  the speeds at the grid's nodes, so opposing gales don't cancel. Each of those is rounded up to a
  hundredth of a knot, after being let off 0.0001 knots for the rounding in the caller's floats.
- The roughest stretch is the time around the route's most wind that stays within a knot of it.
- Even `replan` gives `too_windy_to_start` to a boat that's caught out. Only the skipper may raise the limit.

Land:
- However far the offing is eased, the track leaves room for the boat to be off it. That's nothing in
  steady weather, and about 0.015 miles after changing weather. So a route may stop short of a berth
  that's hard by a quay, or find a very narrow harbor closed.
- Pilotage covers the water within its distance whichever end the boat is making for.
- If there's no way by water, no departure is searched.
- On a long way round the land, asking once is within 5% of asking in parts.

Sailing:
- The boat's table is interpolated linearly.
- A boat changes its heading on the hour, or at any ten-minute step near land or the destination.
- A turn is a tack if the new heading has the wind forward of the beam, and a gybe otherwise. The wind
  has to be 3 degrees over the other side before it counts.
- A turn that a wind shift causes begins as the wind crosses. If it mightn't fit in what's left of a
  ten-minute step, it waits for the next, and isn't made if it's no longer needed then. A wind that
  crosses and comes back between two samples, which are up to five minutes apart, goes unnoticed.
- The rule for a replan's first turn doesn't apply to such a turn. It does choose among routes that
  outlast the forecast, by the miles that the boat would sail in its minutes.
- A wait of ten minutes or more is taken out of a route that's safe and still arrives without it.
- Where two boats are nearly level, the one with fewer turns and changes of course is preferred. So is
  the one that has motored less, by 1% of its miles under engine.
- For a boat that's already at its destination, the progress only gives its departure.

Motoring:
- The engine is started on the hour, or at a ten-minute step if the wind has dropped, or if land or the
  destination is near. A replan knows nothing of a run that's under way, so its first lasts ten minutes too.
- Any gain by the engine, however small, is taken over the route under sail, even if it burns all of the
  fuel and doesn't arrive. A route under engine that outlasts the forecast is given in place of
  `no_safe_route`. If the two tie, or the one under engine fails its rehearsal twice, the outcome under
  sail is given.

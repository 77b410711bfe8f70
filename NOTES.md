# Notes

## Open questions
- The spec doesn't say what makes a later departure "better". A plan names three: the departure
  that arrives first, the one with the least time at sea, and the one with the least wind.

## Rules that must always hold
1. **My route never crosses land,** however thin the land is, and wherever the hours fall.
2. **I'm never sent into more wind than I said I'd accept,** even between the hourly points.
3. **If I sail the headings through the same forecast, I arrive when I was promised.**
4. **I'm never promised an arrival that the forecast doesn't reach.** A passage that outlasts the
   forecast says so.
5. **A detour isn't thrown away for looking slow today** when it catches better wind tomorrow.
6. **The departure that I'm told is best really is the best** of those that arrive.
7. **When I cancel, planning stops,** and half a plan is never passed off as a whole one.

# Notes

## Open questions
- **Do the limits apply to pauses?** The spec limits how far *speech* is squeezed or stretched, but also says that *no span* breaks the limits. We keep the stricter reading, so a pause inside the line counts too. The silence before and after the line lies outside the markers, so starting early or late costs nothing.
- **How close is "matched"?** The spec gives no figure. We use 40 ms, which is about one frame of film.

## What must always hold
1. Markers run forward in both takes, and lie inside both.
2. No span between markers is squeezed or stretched past the engineer's limits.
3. If I get markers, the retake follows the lips, to within 40 ms wherever the sound changes.
4. A retake that can be fitted within my limits isn't refused.
5. A refusal points to the worst spot.
6. A quieter take aligns just as well as a loud one.

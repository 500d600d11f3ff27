# Notes

## Open questions about the spec
- Should the search go further for a timer that's on top of a fast wave? More than four evenly spaced steps on a wave of over two cycles a day are still often lost, where uneven ones aren't. The day is marked unreliable, and README.md warns of it.
- Should the text of `:over_tolerance` mention the fitting sums? It names only the check sums, as it always has, although either kind can now raise it.

## Rules that must always hold
1. The encoder's memory never grows, however many readings it takes or misses.
2. The sums and packets are the same however the readings and markings are batched, and no sum overflows.
3. Check sums never influence the curve. They only judge it.
4. A curve that fails the check, or that can't be checked, is never called reliable.
5. A sum that didn't arrive is left out. It's never taken for zero.
6. A sum arrives within half a rounding step of its true value, or not at all. A packet that's damaged, or from another sensor or day, changes nothing.
7. A missed reading is never taken for zero, or shown as a value, whichever packets are lost.
8. No value of a curve is outside the limits that were given.
9. A value that was within the limits is never changed by them.
10. A curve that misses the fitting sums by more than the tolerance is never called reliable.

## Other rules
- The caller gives a tolerance, in the readings' own units. A curve passes only if the check sums show its root-mean-square error to be within that, with a margin for their being few and rounded. The margin is for one check, made once the packets are in.
- A reading is 16 bits, and a day has at most 65,535, including those that were missed.
- No two days share a label. If they did, an inbox might mix their sums.
- The encoder is only called from Stet. There's none for a microcontroller.
- Every fourth sum is a check sum. A curve has at most half as many terms as there are fitting sums, so one such sum gives no curve. No wave is faster than 24 cycles a day, or than a cycle every two readings.
- A day is as long as the readings that it took and missed. An encoder can send partway through and carry on, but an inbox holds one sending: its first packet fixes the number of readings and the gaps, and it refuses packets with others.
- If two packets disagree about a sum, the first one stands.
- A day with no reading taken can't be sent, however many were missed. That's the refusal that's given, even if the frame is too small as well.
- A sum that's halfway between two steps is rounded away from zero.
- A curve's values aren't rounded. They're limited only on a side for which the caller gave a limit, and can otherwise go beyond the range of a reading.
- A limit is a whole number that a reading could be. A value beyond one becomes exactly that limit, and is counted as moved. One that's exactly on it isn't, and nor is a missed time, which still has no value. Limits never change the terms.
- The mismatch, bound and verdict are of the values after they've been moved, since those are what the caller gets. So limits that cut off real readings can make a curve unreliable.
- The two limits may be equal. A lowest above the highest is refused before the inbox is looked at, with a failure of its own.
- A missed reading keeps its place in the day, and adds nothing to any sum. Marking none changes nothing, and is never refused.
- A gap is an unbroken run of missed readings, however many markings it took. A day has at most six, and the sixth can still be lengthened. If a marking would both open a seventh and pass 65,535 readings, it's refused because the day is full.
- A day with no gap is sent in the same bytes as before there were gaps. Each packet of any other day lists all of its gaps, and a receiver from before then refuses it.
- The smallest frame that a day can be sent in depends only on how many gaps it has, and not on its sums.
- A packet is malformed if it has over six gaps, if one is empty or runs past the day's end, if they touch, overlap or are out of order, or if they leave no reading taken.
- A curve's waves are timed to the whole day. Its fit, mismatch, bound and verdict are about the readings taken alone. No step begins at a missed time, so a step across a gap is at the first reading after it.
- The sums can't show whether a level jumped or drifted across a gap. A curve never keeps a wave where the step just after a gap, in its place and with every amount fitted afresh, would miss the fitting sums by less. A step that the other terms make up to within one part in ten million doesn't count, since its amount would be rounding error.

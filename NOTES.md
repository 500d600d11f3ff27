# Notes

## Rules that must always hold
1. The encoder's memory never grows, however many readings it takes or misses.
2. The sums and packets are the same however the readings and markings are batched, and no sum overflows.
3. Check sums never influence the curve. They only judge it.
4. A curve is never called reliable if it fails the check, if it can't be checked, or if its mismatch with the fitting sums is over the tolerance.
5. A sum that didn't arrive is left out. It's never taken for zero.
6. A sum arrives within half a rounding step of its true value, or not at all. A packet that's damaged, or from another sensor or day, changes nothing.
7. A missed reading is never taken for zero, or shown as a value, whichever packets are lost.
8. No value of a curve is outside the limits that were given, and they never change a value that was within them.

## Other rules
- The encoder is only called from Stet. There's none for a microcontroller.
- A sum that's halfway between two multiples of the rounding step is rounded away from zero.
- A packet is malformed if it has over six gaps, if one is empty or runs past the day's end, if they touch, overlap or are out of order, or if they leave no reading taken.
- A curve's values aren't rounded. On a side that has no limit, they can go beyond the range of a reading.
- No wave is faster than a cycle every two readings.
- When the step just after a gap is compared with a cosine or a sine, every amount is fitted afresh. The step doesn't count if the other terms make it up to within one part in ten million, since its amount would be rounding error.

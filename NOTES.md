# Notes

## Open questions about the spec
- **What counts as failing the check?** The spec gives no threshold. Here the caller gives a tolerance, in the readings' own units, and a curve passes only if the check sums show its root-mean-square error to be within that, with a margin for their being few and rounded. A short spike barely moves such an average, so a reliable curve can lack one.
- **How large are a reading and a day?** The spec doesn't say. A reading is 16 bits and a sum is 32, to keep the encoder small. So a day has at most 65,535 readings, which is one every 1.4 seconds.
- **May a receiver check a day again as more packets arrive?** The margin is for one check, so stopping at the first pass lets more bad curves through. The README says to wait. A wider margin would allow it, and would doubt more good curves.
- **Can two days share a label, as when two sensors are given one number?** It's assumed that they can't, and an inbox may mix their sums. Telling them apart would need another field in each packet, and so a new format.
- **What processor do the sensors have?** The encoder can only be called from Stet, which can't build for a microcontroller. One would need its own encoder, written from the tops of coder/pattern.stet and coder/packet.stet.

## Rules that must always hold
1. The encoder's memory never grows, however many readings it takes.
2. The sums are the same however the readings are batched, and none overflows.
3. Check sums never influence the curve. They only judge it.
4. A curve that fails the check, or that can't be checked, is never called reliable.
5. A sum that didn't arrive is left out. It's never taken for zero.
6. A sum arrives within half a rounding step of its true value, or not at all. A packet that's damaged, or from another sensor or day, changes nothing.

## Other rules
- Every fourth sum is a check sum. A curve has at most half as many terms as there are fitting sums, so one such sum gives no curve. No wave is faster than 24 cycles a day, or than a cycle every two readings.
- A day is as long as the readings that it was given. An encoder can send partway through and carry on, but an inbox holds one sending: its first packet fixes the number of readings, and it refuses packets with another.
- If two packets disagree about a sum, the first one stands.
- A day with no readings can't be sent.
- A sum that's halfway between two steps is rounded away from zero.
- A curve's values aren't rounded, or limited to the range of a reading.

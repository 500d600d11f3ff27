# Reviews

## 2027-01-09, at 9b23db6
Two bugs, and both lose a day that the README says there are enough sums for. Such a day is marked unreliable, so neither gives a wrong answer without warning. I found no fault in the limits, the gaps, the packets or the verdict.

Unless a case says otherwise, it has 1,440 readings on day 300, with 96 sums, a step of 32, frames of 51 bytes, no gap, no lost packet and no limits. A count "of 200" is for the same readings from sensors 0 to 199.

### Bugs
**1. A day of a few evenly spaced steps is usually lost.** A timer gives such days, as when it waters every four hours.
- Input: sensor 1207 reads 2,000, and rises by 250 at each of the times 120, 360, 600, 840, 1080 and 1320. There's no noise, and the tolerance is 10.
- Right answer: a reliable curve of a level and those six steps. They explain every sum to within its rounding, SPEC.md says that the receiver searches for such a mix, and README.md allows 16 sums for each step. With six steps at random times, 198 of 200 days pass, even with a noise of 3 (at a tolerance of 20).
- What it did: `:unreliable(_, :over_tolerance)`, with six terms, none of them a step, and a true error of 36.5. Only 13 of 200 pass, or 9 with exact sums (a step of 1). With 128 sums 68 pass, with 192 sums 185, and with 256 all.
- Switching between 2,000 and 2,250 does the same. Starting at 2,000 and switching at those six times, 19 of 200 pass. Switching at just 240, 480, 720, 960 and 1200, 58 do, and sensor 1207 gets no step and an error of 35.2. Switching at the uneven times 100, 310, 650, 800, 1010 and 1370, 178 do.

**2. The README's "about 10 for each wave" is far too few for ordinary waves.** It holds for waves that are each exactly one `Shape`, and the README doesn't say that it means only those.
- Input: sensor 1207 reads 2,000 plus 200 × sin(2πt / p) for each period p of 500, 190, 130, 100, 80 and 70, rounded. The tolerance is 20.
- Right answer: a reliable curve, or else advice that asks for enough sums. These are six waves, all slower than 24 cycles a day, for which the README allows 60 sums.
- What it did with 96: `:unreliable`, with a true error of 68.1. Only 1 of 200 passes.
- On random days with a noise of 3, nine waves of any speed and phase pass 5 times in 200, and five pass 92 times. Nine with whole numbers of cycles and any phase pass 134 times.
- The allowance for steps also falls short on the longest day. With 65,535 readings, six random steps pass 63 times in 100, and 16 in 256 sums pass 21 times in 40.

### For the owner to decide
The README or an earlier note admits each of these. I tried them, and they could hurt a user.
- **With only 8 check sums, a very wrong curve can pass.** Take 32 sums and readings of 2,000, with 5,000 at times 400 and 900. At a tolerance of 20, sensor 268's curve is reliable, with a bound of 4.1. Its true error is 111.8, and it gives 2,001 at time 400. Of 20,000 sensors, 15 pass wrongly. Should it take more than 8?
- **Calling `recover` after each packet weakens the check.** On 2,000 days of noise (288 readings, 256 sums, frames of 24 bytes), the bound failed at some call on 73, and at the last call on 15. Nothing stops a caller from doing that.
- **An early sending shuts out the whole day** if the receiver keeps one inbox for each label, as the README's first example does. After a sending at noon, all five of the evening's packets were refused, and the curve was a reliable one of 720 readings.
- **Two days under one label are mixed without a refusal.** With two packets from one day and the rest from another, 295 of 300 inboxes filled up. None was reliable, so both days were lost.
- **A frame of under 20 bytes panics,** where one that's too small for the gaps fails with `FrameTooSmall`. That would stop a sensor whose radio lowers its frame size as the signal weakens.
- **Terms can be huge.** About 1 in 1,500 of my random days had an amount above ten million, and one had 856 million, although its true error was only 0.2. That would mislead anyone who reports a step's size.
- **One kind of caller did need an edit for limits,** against the ticket. A pattern that lists all five older fields of `Curve`, with no `..`, no longer compiles.

### What else I tried
- 406,000 days built from known answers: flat, ramps, waves, steps and clipped sines, with 2 to 65,535 readings, all eight numbers of sums, up to six gaps and lost packets. There was no panic, no value that wasn't finite and no fit worse than a flat line. The error bound failed on 120.
- Limits on about a fifth of those with up to 2,880 readings, against clamping by hand. The values, terms and `moved` always agreed. On cloudy days of light with limits, the bound failed on 16 of 4,932.
- Flat days of 0 and of each extreme reading, with 1, 2 and 65,535 readings, steps of 1 and 65,535, and the widest limits.
- Spikes and short pulses, which come back within the README's allowance.
- The longest day with 256 sums and up to 100 steps or 60 waves. The slowest recovery took 3 s.
- The README's two examples from another package, and passing `recover` as a function of two arguments, before and after limits were added.

# Reviews

## 2027-01-09, at 9b23db6
Two bugs, and both lose a day that the README says there are enough sums for. Such a day is marked unreliable, so neither gives a wrong answer without warning. I found no fault in the limits, the gaps, the packets or the verdict.

Unless a case says otherwise, it has 1,440 readings on day 300, with 96 sums, a step of 32, frames of 51 bytes, no gap, no lost packet and no limits. A count "of 200" is for the same readings from sensors 0 to 199.

### Bugs
**1. A day of a few evenly spaced steps is usually lost.** A timer gives such days, as when it waters every four hours.
- Input: sensor 1207 reads 2,000, and rises by 250 at each of the times 120, 360, 600, 840, 1080 and 1320. There's no noise, and the tolerance is 10.
- Right answer: a reliable curve of a level and those six steps. They explain every sum to within its rounding, SPEC.md says that the receiver searches for such a mix, and README.md allows 16 sums for each step. With six steps at random times, 198 of 200 days pass, even with a noise of 3 (at a tolerance of 20).
- What it did: `:unreliable(_, :over_tolerance)`, with six terms, none of them a step, and a true error of 36.5. Only 13 of 200 pass, or 9 with exact sums (a step of 1). With 128 sums 68 pass, with 192 sums 185, and with 256 all.
- Switching between 2,000 and 2,250 does the same. Starting at 2,000 and switching at those six times, 19 of 200 pass. Switching at just 240, 480, 720, 960 and 1200, 58 do, and sensor 1207 gets no step and an error of 35.2. Switching at the uneven times 100, 310, 650, 800, 1010 and 1370, 178 do.

**2. The README's "about 10 for each wave" is far too few for ordinary waves.** It holds for waves that are each exactly one `Shape`, and the README doesn't say that it means only those.
- Input: sensor 1207 reads 2,000 plus 200 × sin(2πt / p) for each period p of 500, 190, 130, 100, 80 and 70, rounded. The tolerance is 20.
- Right answer: a reliable curve, or else advice that asks for enough sums. These are six waves, all slower than 24 cycles a day, for which the README allows 60 sums.
- What it did with 96: `:unreliable`, with a true error of 68.1. Only 1 of 200 passes.
- On random days with a noise of 3, nine waves of any speed and phase pass 5 times in 200, and five pass 92 times. Nine with whole numbers of cycles and any phase pass 134 times.
- The allowance for steps also falls short on the longest day. With 65,535 readings, six random steps pass 63 times in 100, and 16 in 256 sums pass 21 times in 40.

### For the owner to decide
The README or an earlier note admits each of these. I tried them, and they could hurt a user.
- **With only 8 check sums, a very wrong curve can pass.** Take 32 sums and readings of 2,000, with 5,000 at times 400 and 900. At a tolerance of 20, sensor 268's curve is reliable, with a bound of 4.1. Its true error is 111.8, and it gives 2,001 at time 400. Of 20,000 sensors, 15 pass wrongly. Should it take more than 8?
- **Calling `recover` after each packet weakens the check.** On 2,000 days of noise (288 readings, 256 sums, frames of 24 bytes), the bound failed at some call on 73, and at the last call on 15. Nothing stops a caller from doing that.
- **An early sending shuts out the whole day** if the receiver keeps one inbox for each label, as the README's first example does. After a sending at noon, all five of the evening's packets were refused, and the curve was a reliable one of 720 readings.
- **Two days under one label are mixed without a refusal.** With two packets from one day and the rest from another, 295 of 300 inboxes filled up. None was reliable, so both days were lost.
- **A frame of under 20 bytes panics,** where one that's too small for the gaps fails with `FrameTooSmall`. That would stop a sensor whose radio lowers its frame size as the signal weakens.
- **Terms can be huge.** About 1 in 1,500 of my random days had an amount above ten million, and one had 856 million, although its true error was only 0.2. That would mislead anyone who reports a step's size.
- **One kind of caller did need an edit for limits,** against the ticket. A pattern that lists all five older fields of `Curve`, with no `..`, no longer compiles.

### What else I tried
- 406,000 days built from known answers: flat, ramps, waves, steps and clipped sines, with 2 to 65,535 readings, all eight numbers of sums, up to six gaps and lost packets. There was no panic, no value that wasn't finite and no fit worse than a flat line. The error bound failed on 120.
- Limits on about a fifth of those with up to 2,880 readings, against clamping by hand. The values, terms and `moved` always agreed. On cloudy days of light with limits, the bound failed on 16 of 4,932.
- Flat days of 0 and of each extreme reading, with 1, 2 and 65,535 readings, steps of 1 and 65,535, and the widest limits.
- Spikes and short pulses, which come back within the README's allowance.
- The longest day with 256 sums and up to 100 steps or 60 waves. The slowest recovery took 3 s.
- The README's two examples from another package, and passing `recover` as a function of two arguments, before and after limits were added.

## 2027-01-09, a second review, at 43b2203
Two more bugs, both on days with a gap. The first loses a day, which is marked unreliable. The second is small, and changes only which term explains a slight rise. The code is the same as in the review above, so its bugs stand, and its settings apply here too. The tolerance is 20 unless a case gives another.

### Bugs
**1. A day of a single wave can be lost when its first or last hours are missed.**
- Input: sensor 1207 reads 2,000 + 1,000 × sin(2π(t − 7.5) / 64), rounded, at the times t from 0 to 959, and then calls `miss(480)`. There's no noise.
- Right answer: a reliable curve of a level, `:sine(45)` and `:cosine(45)`. Those three explain every sum, and they're just what comes back when nothing is missed. Even as two waves, README.md allows them only 20 sums. Its warning that a short run has only slow waves doesn't apply, since this wave is on offer.
- What it did: `:unreliable(_, :over_tolerance)`, with six other waves and two steps that the day doesn't have. The true error is 30.7, and one value is off by 233. Only 73 of 200 pass, or 70 with a step of 1, and 84 with 128 sums. All 200 pass with nothing missed, and so do the same 960 readings as a day of their own.
- It depends sharply on the phase. With 7 or 8 in place of 7.5, 193 and 198 pass, and over many periods and phases, under 1 in 100 single waves were lost. Slower waves suffer too: with 2,000 + 1,000 × sin(2π(t − 30) / 240) and the last 360 missed, 118 of 1,000 sensors lose the day, and with none missed, none does.
- Nine random waves that are each exactly one `Shape` pass 199 times in 200, but 161 times if the first 720 readings are missed. The README asks for no more sums on a day with gaps.

**2. A wave can win across a gap although the step explains the sums better.**
- Input: sensor 1207, with 32 sums, takes 180 readings of 2,000, misses one, and takes 107 of 2,004.
- Right answer: a level and `:step(181)`. NOTES.md says that the search "favors a step, and takes a wave only if it explains the sums better", README.md says the same, and the ticket settles it so. The squares of what that step leaves of the fitting sums add up to 1,926.
- What it did: a reliable curve of a level and `:cosine(1)`, which leaves 3,261. So a jump is reported as a drift over the whole day.
- With the usual 96 sums and 1,440 readings, a noise of 3, times 660 to 779 missed and a rise of 5 across them, 32 of 200 get a wave that explains the sums worse than the step. With a rise of 10, three do, and with 20 or 250, none. In these cases the values stay within the tolerance.

### For the owner to decide
README.md or NOTES.md names the first two, and the third is at the edge of the README's advice.
- **A reliable curve can lack a brief event.** Take a daily wave with a noise of 10, at the advised tolerance of 40, and make one reading 150 lower. All 200 curves are reliable, and none shows the dip. So a curve can't be used for a day's lowest or highest reading, as in watching for frost.
- **A cycle of under an hour loses every day, and more sums don't help.** With 2,000 + 100 × sin(2πt / 55), none of 200 passes with 96 sums or with 256. Periods of 50 and 30 do the same. A fan or a mister could cycle that fast, and the README gives the limit only in passing, under "What's only tested".
- **With 32 sums, rounding needs more than the advised `2 × step / √readings`.** At just that tolerance, 600 readings of 2,000 and then 840 of 2,250 pass for 96 of 200, though no true error is much over 0.2. It took up to 2.7 in place of the 2. With 64 or 96 sums, all pass.

### What else I tried
- 40,000 days of a few known waves and steps, with 24 to 2,880 readings and up to six gaps. They had amounts from 10 to 5,000, or steps within eight readings of each other. There was no panic, 19 were lost, and none passed wrongly.
- Changing one thing at a time: the number of sums, the rounding step, a ramp's or a wave's height up to 30,000, a pulse's width, and a step at either end of the day. Also pairs of neighboring waves, with and without a gap, and days with fewer readings than sums.
- 4,000 noisy days, to see whether a reliable curve invents a spike. None did.
- 3,000 days that were each sent 40 times into one inbox, in dirty frames of different sizes, with half the packets lost. Each ended with the same sums as one sending in a frame of 70,000 bytes.
- The package as another project uses it, through `stet add`: a `Map<Heading, Inbox>`, a sensor under `must not panic`, the ticket's cases 1 to 3, 5 and 6, and `Encoder<100>`, which doesn't compile. `stet release`, the demo and the benchmark ran too, and the benchmark gave the README's rates.

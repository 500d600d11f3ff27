# sumcoder
Compressed sensing for sensors that can't hold a day's readings. The sensor adds or subtracts each reading into a few running sums, by a seeded pattern, and at the day's end rounds and sends them. The receiver searches for a small mix of waves and steps that explains three quarters of those sums, and checks it against the rest, which are every fourth one.

With 96 sums, a day of 1,440 readings (2,880 bytes) takes about 440 bytes of the sensor's memory and 250 on the air.

## Using it
Add the package with `stet add PATH/TO/THIS/FOLDER orchard/sumcoder`.

```stet
import orchard/sumcoder { Encoder, Inbox, Label }

fn main() {
  // On the sensor: 96 sums, to be rounded to multiples of 32.
  label = Label { sensor: 7, day: 100 }
  var encoder = Encoder<96>.new(label, 32)
  for minute in 0..1440 {
    encoder.add([i16(2000 - minute / 4 + if minute >= 600 { 250 } else { 0 })])
  }

  // This list stands in for a radio whose frames hold 51 bytes.
  var frame = [u8(0); 51], radio = List<List<u8>>()
  encoder.send(edit frame, bytes => radio.push(copy bytes))

  // On the receiver, which here misses the first packet.
  var inbox = Inbox.new(label)
  for bytes in radio[1..] {
    inbox.accept(sumcoder.parse(bytes)) catch e { Log.line("dropped a packet: {e}") }
  }

  match sumcoder.recover(inbox, 10.0) {
    :reliable(curve) => {
      noon = curve.values[720]?.to_fixed(0) else "missed"
      Console.print("noon: {noon}")  // noon: 2070
    }
    :unreliable(_, doubt) => Console.print("unreliable: {doubt}")
  }
}
```

| Call | What it does |
|-|-|
| `Encoder<n>.new(label, step)` | Starts a day with n sums: 32, 64 and so on up to 256. The label seeds the pattern. |
| `encoder.add(batch)` | Takes the next 16-bit readings, up to 65,535 in a day. They have to be evenly spaced. |
| `encoder.miss(count)` | Marks the next readings as missed. They keep their places in the day, and count toward its 65,535. It fails with `DayFull`, or else with `TooManyGaps` if it would open a seventh gap, and then changes nothing. |
| `encoder.send(edit frame, transmit)` | Passes each packet to `transmit`. The frame needs at least 20 bytes, and 4 more for each gap. Before anything goes out, it fails with `EmptyDay` if no reading was taken, or else with `FrameTooSmall`. |
| `parse(bytes)` | Reads a packet. Its `heading.gaps.list()` has all of the day's gaps. An Inbox holds one sending, so with many sensors, or one that also sends partway through its day, keep one for each `packet.heading`. |
| `inbox.accept(packet)` | Stores its sums. Packets may be lost, repeated or out of order. `inbox.missing()` counts the sums that are yet to arrive. |
| `Limits(lowest, highest)` | The range to keep a curve within. Either can be left out, or be `none`. It fails with `CrossedLimits` if the lowest is above the highest. |
| `recover(inbox, tolerance)` or `recover(inbox, tolerance, limits)` | Returns `:reliable(curve)` or `:unreliable(curve, doubt)`. It fails with `NothingToFit` if the sums give nothing to fit, as when fewer than two fitting sums arrived. |

A curve has `values` for the whole day, each of which is `none` if that reading was missed. It also has the `terms` that they're mixed from, its `gaps` in order, each with a `start` and a `length`, the number of readings `taken`, the number of values that limits `moved`, and a `check`. `check.mismatch` is the root-mean-square error that the check sums measure, over the readings taken and in their units. `check.error_bound` adds a margin for chance and rounding. A curve is reliable if at least 8 check sums arrived, that bound is within your tolerance, and so is what the curve misses the fitting sums by, measured just as the mismatch is. The doubt is `:too_few_checks` if the first of those fails, and otherwise `:over_tolerance`. So either kind of sum can raise that, although its text names only the check sums.

demo/main.stet draws six vines' days, one with a gap, sent over a lossy radio, and bench/main.stet times 500 vines. To see the demo, run `stet build demo/main.stet -o tmp/demo` and then tmp/demo. The packet format is at the top of coder/packet.stet.

## Missed readings
Every time in the day needs either a reading or a marking, or the later ones land at the wrong times.
- **Mark a gap** when the true value could move by more than you'd tolerate, as when a probe is unplugged or a sensor starts late. A repeated reading looks just like a measured one, so the curve would show invented hours and still be called reliable.
- **Repeat the last reading** when just one or two are dropped, and the value can hardly have moved. A gap is an unbroken run of missed readings, and a day has only six, so keep them for real outages. The sixth can still be lengthened.
- **If a seventh is refused,** the day hasn't moved on. Repeat the last reading if the outage is brief. Otherwise send the day as it stands, and start another under a label that hasn't been used.

| Gaps | 0 | 1 | 2 | 3 | 4 | 5 | 6 |
|-|-|-|-|-|-|-|-|
| Smallest frame, in bytes | 20 | 24 | 28 | 32 | 36 | 40 | 44 |
| Bytes of each packet that aren't sums | 16 | 20 | 24 | 28 | 32 | 36 | 40 |

So a frame of 51 bytes is enough for any day. Every packet lists all the gaps, which leaves less room for sums: in such frames, six gaps take about three times as many packets as none. Update the receiver before the sensors, since an older one refuses every packet of a day with gaps.

The terms say nothing about a missed time, so don't use them to fill a gap. A change of level across a gap is a step at the first reading after it, unless a wave explains the fitting sums better: a curve never keeps a wave where that step, in its place, would do better. The one exception is a step that the curve's other terms already make up, to within rounding error. Waves are timed to the whole day, so a short run of readings in a long day has only slow ones to choose from.

## Keeping a curve within a probe's range
A curve ripples around a flat stretch, so a light probe's can go below 0 at night, and a humidity probe's over 100% in fog. To stop that, give `recover` a lowest value, a highest or both. Each is a 16-bit whole number, in the readings' own units.

```stet
import orchard/sumcoder { Inbox, Limits }

fn report_light(inbox: Inbox) {
  // Or Limits(highest: 1000), or Limits(lowest: 0, highest: 1000).
  limits = Limits(lowest: 0) catch e {
    Log.line("bad limits: {e}")
    return
  }

  match sumcoder.recover(inbox, 100.0, limits) {
    :reliable(curve) => Console.print("{curve.moved} values were moved")
    :unreliable(_, doubt) => Console.print("unreliable: {doubt}")
  }
}
```

- A value beyond a limit becomes exactly that limit, and `curve.moved` counts those. Every other value is just what it would be with no limits, and a missed time still has none.
- The terms are the same as with no limits, so they don't add up to a value that was moved.
- The check judges the values after they've been moved, so limits that cut off real readings can make a curve unreliable. Take them from what the probe can read, and don't try several until one passes.
- The two limits may be equal. Crossed ones are refused as you make the `Limits`, so they never reach `recover`, whatever the inbox holds.

## Choosing the numbers
With these, at least nine made-up days in ten come back reliable. None of it has been tried on real sensors.
- **Sums.** Add up the following, and round up to a multiple of 32. If that's over 256, the day is too busy to count on.
  - 64 for the first wave that you expect, and 32 for each other. So six waves take 224. A drift counts as a wave.
  - 16 for each step. Add 8 for each if the day has waves too, and 8 if it has over 2,000 readings. So six steps take 96, or 160 on the longest day. A spike or a pulse is two steps.
  - More if packets get lost. Take at least 64 if they do, or if the sensor has noise. With 32, one lost packet leaves too few to check.
- **Step.** Rounding looks like noise of `step / √(12 × readings)` in each reading, so 32 is like 0.24 for 1,440 readings. Here and below, only those taken count. Doubling the step saves a bit on each sum.
- **Tolerance.** The error includes the sensor's own noise, and the margin is 1.3 to 2.5 times, so allow at least four times that noise. Rounding needs `3 × step / √readings` on top, which matters on a short day. Add a fiftieth of the tallest wave's height above its middle, since most waves are only matched roughly.

**More sums don't help with everything.**
- A cycle faster than 24 a day can't be recovered, however many sums are kept.
- A timer's evenly spaced steps come back about as often as uneven ones, on a day that's otherwise flat, drifts, or swings up to twice. But more than four of them on top of a faster wave are often lost, even with 256 sums.

Slow waves need fewer sums than this allows. On the benchmark's made-up days, 64 sums recover over 97% and 96 recover all, apart from pure noise.

**The check is statistical.** A curve whose error is just over the tolerance passes up to about one time in 100, and a worse one usually less often.
- That's for one call of `recover`. Calling it after each packet until it passes gives a bad curve many tries, and in one trial the bound then failed on 4 days in 100. So wait for all the packets that you expect.
- It's an average over the readings taken, so a reliable curve can lack a brief spike.
- With only 8 check sums, two equal errors of any size cancel in all of them one time in 256. Such a curve is still unreliable if it misses the fitting sums by more than the tolerance. But it was chosen to match those, so they understate its error, and the one in 100 above still stands. A very wrong curve has to get past both kinds of sum, which is rare but possible. With 32 sums, a day whose two spikes leave a flat line 5.6 times the tolerance off passed wrongly for none of 65,536 sensors.
- It judges the `values`, and not the `terms`. Different mixes can add up to nearly the same curve, and some have large amounts that cancel. Long gaps make that likelier.

On one core of a Xeon server, with 96 sums, encoding takes 8 ns a reading in large batches, and recovering 1,440 readings takes about 5 ms. The longest day with 256 sums takes about 0.4 s, or a few seconds if it has dozens of steps.

## What's proved
These rules are proved of the calls that sumcoder.stet gives you, for all eight numbers of sums. They hold for every input, apart from those that panic under "What's checked at run time" below.

**On the sensor**
- Starting a day, adding readings, marking missed ones and sending never use the heap, apart from what your `transmit` does.
- The pattern follows the formula at the top of coder/pattern.stet, for every sensor, day, sum and time.
- Each sum is exactly the signed total of its readings, with no overflow, and is the same however they're batched. A batch is refused only if the day has no room for it, and then changes nothing.
- A marking moves the day on, puts just its own times in the gaps and changes no sum. It's refused exactly when the day has no room for it, or else when it would open a seventh gap. A refused marking changes nothing, and nor does `miss(0)`. Splitting an accepted marking in two gives the same result.
- With a frame of at least 20 bytes, sending is refused exactly when no reading was taken, or else when the frame is too small for the day's gaps, by the table above. Then nothing goes out. A frame of under 20 bytes is a panic, and not a refusal.

**From the sensor to the inbox**
- However a sending's packets are lost, repeated or reordered, each one that arrives is parsed and accepted. Each sum in the inbox is then within half a step of the encoder's, under the encoder's own label, step, count of readings and gaps. If no packet is lost, no sum is missing.
- `parse` accepts exactly the bytes that fit the format, which rules out gaps that no sensor could have had. It refuses a packet that has any one byte damaged, is cut short or has bytes added at its end. No bytes can make `parse` or `accept` panic.
- `accept` stores exactly its packet's sums. It refuses just those packets that have another label or disagree with earlier ones, and they change nothing. `missing` counts the sums that haven't arrived.

These proofs are about the packets of one sending. An inbox can't tell apart two that have the same label, step, counts and gaps, unless they disagree about a sum, so don't use a label for two days. Damage to several bytes can get past the checksum, about one time in four billion, and so can a forgery.

**From the inbox to the verdict**
- The fit is given exactly the fitting sums that arrived, and the check uses exactly the check sums that arrived. Nothing is put in place of a missing one. What the fit then does with its sums is only tested.
- Changing or losing check sums never changes a curve's values or terms.
- A curve has a value for each reading taken, and none at a missed time. Each value is what the terms add up to, unless a limit moved it. It lists the packets' gaps, and `taken` is the number of its values that aren't `none`.
- No value is below the lowest limit or above the highest. One that was beyond a limit becomes exactly that limit, and `moved` counts just those. Every other value is unchanged. Limits change neither the terms nor whether there's a curve.
- `Limits` are refused exactly when the lowest is above the highest, and never by a panic.
- A curve has at most half as many terms as there are fitting sums, and no step begins at a missed time.
- The check judges the very values that you're given, after any were moved. The mismatch is the root mean square of how far they miss the check sums, divided by √`taken`. The error bound is (mismatch + half a step / √`taken`) × the margin for chance.
- A curve is reliable exactly when at least 8 check sums arrived, that bound is within your tolerance, and so is the same root mean square for the fitting sums that arrived. The doubt is `:too_few_checks` exactly when fewer than 8 arrived.
- `recover` never runs forever. That it doesn't stall or panic is only tested.

The rules about a curve apply whenever `recover` returns one, and their totals and formulas are in floating point. They don't say that a curve is found, that it's any good, or that the margin is large enough. So it isn't proved that a reliable curve is really within your tolerance.

## What's only tested
- That the margin is right, that the mismatch and its bound measure the true error, and how often a bad curve passes. test/orchard.stet tries the bound on about 10,000 awkward days, half of them drawn with gaps.
- That the search finds a good curve from the sums that it's given, at the rates above, and never one that explains them worse than a flat line does. Its arithmetic is compared with plain versions. test/timers.stet tries evenly spaced steps, and test/cut_short.stet a wave whose first or last hours are missed. test/advice.stet follows the advice on the numbers. slow/long_advice.stet does so on the longest day, slow/more_days.stet tries more timers and gaps, and slow/rates.stet checks the benchmark's rates. The gate doesn't run those three, and they're several times quicker if they're built with `stet build`.
- That every value is a finite number. Limits would leave a NaN as it is, and the check would fail it.
- That the search leaves missed readings out and times its waves to the whole day, and that it finds a step after a gap.
- That no wave is kept where a step just after a gap would do better. test/jumps.stet tries that on 10,000 days.
- That the shapes have the right values, and that no wave is faster than 24 cycles a day.
- That the format is the one that sensors already send. tests/format.tests takes fixed readings to fixed bytes, and those bytes to a curve. The values come from a second implementation in Python, and not from a real sensor.
- That a receiver from before there were gaps refuses a packet that has any. The test looks at the byte that it objects to.
- That an encoder of 96 sums takes about 440 bytes.
- That codes are no wider than they need be, and that sending stops when `transmit` fails.
- That another sensor or day has unrelated signs.

## What's checked at run time
A call panics on any of these, unless the compiler has refused it already:
- A step that isn't from 1 to 65,535.
- A tolerance that's negative or isn't finite.
- A negative count of missed readings.
- A frame of under 20 bytes.
- An impossible `Packet` or `Heading` that you build yourself.

The search's own indexes are checked as it runs, too.

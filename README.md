# sumcoder
This Stet package is for sensors that have too little memory to hold a day's readings. The sensor adds or subtracts each reading into a few running sums, by a seeded pattern, and at the day's end it rounds and sends them. A larger computer then recovers the day's curve from those sums. With 96 sums, a day of 1,440 readings (2,880 bytes) takes about 440 bytes of the sensor's memory and 250 on the air.

The receiver splits the sums in two. Three in every four are **fitting sums**, and it searches for a small mix of a level, smooth waves and steps that explains them. Every fourth is a **check sum**, which the search never sees, and so can show how far off the curve really is. A curve that fails the check is marked unreliable.

## From the sensor to a curve
Start a program beside this folder, which is called sumcoder here, and add the package to it.

```sh
stet new vine tool empty
cd vine
stet add ../sumcoder orchard/sumcoder
```

Put this in src/main.stet. Then `stet run src/main.stet` prints `noon: 2070`.

```stet
import orchard/sumcoder { Encoder, Inbox, Label }

fn main() {
  // On the sensor: 96 sums, to be rounded to multiples of 32.
  label = Label { sensor: 7, day: 100 }
  var encoder = Encoder<96>.new(label, 32)
  for minute in 0..1440 {
    encoder.add([i16(2000 - minute / 4 + if minute >= 600 { 250 } else { 0 })])
  }

  // This list stands in for a radio whose frames hold 51 bytes.
  var frame = [u8(0); 51], radio = List<List<u8>>()
  encoder.send(edit frame, bytes => radio.push(copy bytes))

  // On the receiver, which here misses the first packet.
  var inbox = Inbox.new(label)
  for bytes in radio[1..] {
    inbox.accept(sumcoder.parse(bytes)) catch e { Log.line("dropped a packet: {e}") }
  }

  match sumcoder.recover(inbox, 10.0) {
    :reliable(curve) => {
      noon = curve.values[720]?.to_fixed(0) else "missed"
      Console.print("noon: {noon}")  // noon: 2070
    }
    :unreliable(_, doubt) => Console.print("unreliable: {doubt}")
  }
}
```

1. **Start the day** with `Encoder<n>.new(label, step)`. It keeps n sums, where n is a multiple of 32 up to 256. They're sent as multiples of `step`, the rounding step. The label seeds the pattern. Never use one label for two days, or an inbox may mix their sums.
2. **Take the readings** with `encoder.add(batch)`, and mark any that weren't taken with `encoder.miss(count)`. Readings are 16 bits, and have to be evenly spaced. A day holds 65,535, including the missed ones, and both calls fail with `DayFull` beyond that.
3. **Send the sums** with `encoder.send(edit frame, transmit)`. The frame needs 20 bytes, and 4 more for each gap, so 51 are enough for any day. Sending fails with `EmptyDay` if no reading was taken, or else with `FrameTooSmall` if the gaps don't fit.
4. **Collect the packets** with `inbox.accept(parse(bytes))`. They may be lost, repeated or out of order, and `inbox.missing()` counts the sums that are yet to arrive. An encoder can send partway through its day and carry on, but an inbox holds only the sending that its first packet came from. So with several sensors or sendings, keep an inbox for each `packet.heading`.
5. **Recover the curve** with `recover(inbox, tolerance)`. The tolerance is the root-mean-square error that you'll accept, in the readings' own units. The call fails with `NothingToFit` if the sums say too little, as when fewer than two fitting sums arrived.

A curve has `values` for the whole day, and the `terms` that they're mixed from. A term is an amount of a level, a step, a cosine or a sine, and a wave is the cosine and the sine of one speed. The curve also lists its `gaps`, each with a `start` and a `length`, and counts the readings `taken`.

### The verdict
A curve's **mismatch** with some sums is the root-mean-square error that they measure, over the readings taken. `curve.check.mismatch` is its mismatch with the check sums, and `curve.check.error_bound` adds a margin for chance and rounding. `recover` gives the first of these that applies:
- It returns `:unreliable(curve, :too_few_checks)` if fewer than 8 check sums arrived.
- It returns `:unreliable(curve, :over_tolerance)` if the error bound, or the mismatch with the fitting sums, isn't within your tolerance. So either kind of sum can raise this doubt, although its text names only the check sums.
- Otherwise it returns `:reliable(curve)`.

### Missed readings
Every time in the day needs a reading or a marking, or the later ones land at the wrong times. A missed time's value is `none`. A **gap** is an unbroken run of them, and a day can have six.
- Mark a gap when the true value could move by more than you'd tolerate, as when a probe is unplugged. If you repeated a reading instead, the curve would show invented hours and still be called reliable.
- Repeat the last reading when just one or two are dropped, to save the gaps for real outages.
- The sixth gap can be lengthened, but a seventh fails with `TooManyGaps`. Then repeat the last reading if the outage is brief. Otherwise send the day as it stands, and start another under a new label.

Every packet's heading lists all the gaps, so in frames of 51 bytes, six gaps take about three times as many packets as none. A receiver from before there were gaps refuses such packets, so update it before the sensors.

A change of level across a gap comes back as a step at the first reading after it, unless a wave explains the fitting sums better. Waves are timed to the whole day, so a short run of readings in a long day has only slow ones to choose from.

### Limits
A curve ripples around a flat stretch, so a light probe's can go below 0 at night. To stop that, call `recover(inbox, tolerance, Limits(lowest: 0))`. You can give a `lowest`, a `highest` or both, as 16-bit whole numbers. They may be equal, but `Limits` fails with `CrossedLimits` if the lowest is above the highest.

A value beyond a limit is moved onto it, and `curve.moved` counts those. The check judges the values after that, so limits that cut off real readings can make a curve unreliable. Take them from what the probe can read, and don't try several until one passes.

## Choosing the numbers
With this advice, at least nine made-up days in ten come back reliable. None of it has been tried on real sensors.
- **For the number of sums,** add up the following, and round up to a multiple of 32. If that's over 256, the day is too busy to count on.
  - Allow 64 for the first wave that you expect, and 32 for each other, so six waves take 224. A drift counts as a wave.
  - Allow 16 for each step. Add 8 for each if the day has waves too, and 8 if it has over 2,000 readings. So six steps take 96, or 160 on the longest day. A spike or a pulse is two steps.
  - Allow more if packets get lost. Take at least 64 if they do, or if the sensor has noise. With 32, one lost packet leaves too few to check.
- **The rounding step** looks like noise of `step / √(12 × readings)` in each reading, so 32 is like 0.24 for 1,440 readings. Here and below, only those taken count. Doubling it saves a bit on each sum.
- **The tolerance** should be at least four times the sensor's noise, since the error includes that noise and the margin is 1.3 to 2.5 times. Add `3 × step / √readings` for rounding, which matters on a short day. Add a fiftieth of the tallest wave's height above its middle too, since most waves are only matched roughly.

Slow waves need fewer sums than this allows. On the benchmark's days, 64 sums recover over 97% and 96 recover all, apart from pure noise.

On one core of a Xeon server, with 96 sums, encoding takes 8 ns a reading in large batches, and recovering 1,440 readings takes about 5 ms. The longest day with 256 sums takes about 0.4 s, or a few seconds if it has dozens of steps.

## Warnings
- **A cycle faster than 24 a day can't be recovered,** however many sums are kept.
- **A timer on top of a fast wave is often lost,** even with 256 sums. That's more than four evenly spaced steps on a wave of over two cycles a day. On a day that's flat, drifts or swings more slowly, they come back about as often as uneven steps do.
- **The check is statistical.** A curve whose error is just over the tolerance passes up to about one time in 100, and a worse one usually less often.
- **A very wrong curve can pass, although that's rare.** With only 8 check sums, two equal errors of any size cancel in all of them one time in 256. The fitting sums usually catch that, but they understate the error, since the curve was chosen to match them.
- **Wait for all the packets that you expect.** Calling `recover` after each one until it passes gives a bad curve many tries. In one trial, the bound then failed on 4 days in 100.
- **A reliable curve can lack a brief spike,** since its error is an average over the day.
- **The check judges the values, and not the terms.** Different mixes can add up to nearly the same curve, and some have large amounts that cancel, above all with long gaps. The terms say nothing about a missed time, so don't use them to fill a gap.
- **The checksum doesn't stop everything.** Damage to several bytes of a packet gets past it about one time in four billion, and a forgery can too.

## What's proved
These rules are proved of the calls that sumcoder.stet gives you, for all eight numbers of sums. They hold for every input, apart from those under "What panics" below.

**On the sensor**
- Starting a day, adding readings, marking missed ones and sending never use the heap, apart from what your `transmit` does.
- Each sum is exactly the signed total of its readings, by the formula at the top of coder/pattern.stet. It never overflows, and is the same however the readings are batched.
- A marking moves the day on, puts just its own times in the gaps and changes no sum. Splitting an accepted one in two gives the same result, and `miss(0)` changes nothing.
- Adding, marking and sending are refused exactly when this page says, and a refused call changes and sends nothing. A marking that would both overfill the day and open a seventh gap gets `DayFull`.

**From the sensor to the inbox**
- However one sending's packets are lost, repeated or reordered, each one that arrives is parsed and accepted. Each sum in the inbox is then within half a rounding step of the encoder's, under the encoder's own label, rounding step, count of readings and gaps. If no packet is lost, no sum is missing.
- `parse` accepts exactly the bytes that fit the format at the top of coder/packet.stet. It refuses a packet that has any one byte damaged, is cut short or has bytes added at its end. No bytes can make `parse` or `accept` panic.
- `accept` stores exactly its packet's sums. It refuses just the packets that have another label or disagree with earlier ones, and they change nothing. `missing` counts the sums that haven't arrived.

**From the inbox to the verdict**
- The search is given exactly the fitting sums that arrived, and the error bound uses exactly the check sums that arrived. Nothing is put in place of a missing sum. Changing or losing check sums never changes a curve's values or terms.
- A curve has a value for each reading taken and for no other time, and lists the packets' gaps. It has at most half as many terms as there are fitting sums, and no step begins at a missed time.
- Each value is what the terms add up to, or else exactly the limit that their total is beyond, and `moved` counts just those. Limits change neither the terms nor whether there's a curve, and are refused exactly when they're crossed.
- The verdict is exactly as given above, and is of the very values that you get. The mismatch is the root mean square of how far the curve's own sums are from those that arrived, divided by √`taken`. The error bound is (mismatch + half a rounding step / √`taken`) × the margin for chance.
- `recover` never runs forever.

The rules about a curve apply whenever `recover` returns one, and their formulas are in floating point. It isn't proved that a curve is found, or that a reliable one is really within your tolerance.

## What's only tested
- The margin is large enough, the mismatch and its bound measure the true error, and bad curves pass as seldom as the warnings say.
- The search finds a good curve at the rates above, and never one that explains its sums worse than a flat line does. It doesn't stall or panic, and every value is a finite number.
- The search leaves missed readings out, and times its waves to the whole day. It keeps no cosine or sine where the step just after a gap would explain the fitting sums better, unless the other terms already make up that step.
- The shapes have the right values, and no wave is faster than 24 cycles a day.
- The format is the one that sensors already send. The expected bytes come from a second implementation, tests/reference.py, and not from a real sensor. A packet with gaps has a byte that an older receiver objects to.
- An encoder of 96 sums takes about 440 bytes, a packet's sums take no more bits than they need, and sending stops when `transmit` fails.
- Another sensor or day has an unrelated pattern.

## What panics
A call panics on a rounding step that isn't from 1 to 65,535, a tolerance that's negative or isn't finite, a negative count of missed readings, a frame of under 20 bytes, or an impossible `Packet` or `Heading` that you build yourself. The compiler refuses some of those sooner. The search's own indexes are checked as it runs, too.

## Working on the package
A change has to pass `stet prove --thorough` and then `stet test --thorough --scripts`, which take a few minutes. NOTES.md has the rules that it has to keep.

- sumcoder.stet is all that a user imports, and proved.stet has the claims that span several calls.
- coder/ has the encoder, the packets, the inbox and the check. fit/ has the search, whose code the check never shares. A module's own tests are beside it.
- tests/ has quick tests of the whole package, which `stet test` runs.
- test/ has scripts that recover thousands of days, or the longest ones. They run only with `--scripts`.
- slow/ has larger runs, which neither command includes. Run each by hand after you change the search, as with `stet build slow/rates.stet -o tmp/rates && tmp/rates`.
- support/ has the helpers of all three: a day's journey to an inbox, made-up readings and a plain model of the sums. trials/ has the drawn days and the counting that test/ and slow/ share.
- demo/ draws six vines' days, and bench/ times an orchard's. To see the demo, run `stet build demo/main.stet -o tmp/demo && tmp/demo`.

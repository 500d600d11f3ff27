// Times a day on which rounding error wrecks a mix, so that every trade seems to be worth making.
// It's compared with the same readings from other sensors, so the machine's speed doesn't matter.

import sumcoder { Label }
import ../support/journey { Sensor }

// The fastest of several runs leaves out any time that other programs took.
fn time_to_recover(sensor: u16) -> Duration {
  readings = List.filled_by(24, time => i16(time * time * 7919 % 2001 - 1000))
  inbox = Sensor { label: Label { sensor, day: 2 }, sums: 128, step: 4 }.deliver(readings)

  var fastest = 1h
  for _ in 0..10 {
    start = Clock.monotonic()
    _ = sumcoder.recover(inbox, 15.0)
    fastest = min(fastest, Clock.monotonic() - start)
  }

  fastest
}

fn main() -> u8 {
  var others = 0s
  for sensor in 0..20 { others += time_to_recover(u16(sensor)) }
  wrecked = time_to_recover(24_304)
  if wrecked > others {
    Log.line("one day took {wrecked}, and twenty like it took {others} in all")
    return 1
  }

  0
}

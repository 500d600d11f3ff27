// Checks the rates that the README gives for the benchmark's days. The gate doesn't run this.

import cores
import random
import sumcoder { Label, SumCount }
import ../demo/vines { Kind }
import ../support/journey { Sensor }
import ../trials/counting { Broken, outcome }

// These are the benchmark's 500 days of a kind.
fn count_reliable(kind: Kind, sums: SumCount) -> Int {
  var rng = random.new(1), reliable = 0
  for sensor in 0..500 {
    day = vines.day(kind, 1440, edit rng)
    inbox = Sensor { label: Label { sensor: u16(sensor), day: 1 }, sums }.deliver(day)
    found = outcome(inbox, day, 20.0)
    if not found.is_reliable { continue }
    if not (found.error <= 20.0) { fail Broken { rule: "a bad curve of {kind.title} passed" } }
    reliable += 1
  }

  reliable
}

fn check_rates(kind: Kind) {
  (of_64, of_96) = (count_reliable(kind, 64), count_reliable(kind, 96))
  is_right = if kind is :loose_wire { of_64 + of_96 == 0 } else { of_64 > 485 and of_96 == 500 }
  if not is_right {
    fail Broken {
      rule: "of 500 days of {kind.title}, 64 sums passed {of_64} and 96 passed {of_96}",
    }
  }
}

fn main() { _ = cores.map(Kind.all, kind => check_rates(kind)) }

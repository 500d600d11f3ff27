// Runs the drawn days of timers and gaps at sizes that would take too long in the gate.

import ../trials/cut_short
import ../trials/jumps
import ../trials/timers

fn main() {
  timers.check_each_timer(12)
  cut_short.check_each_gap(1000)
  jumps.check_days(30_000)
}

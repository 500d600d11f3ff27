// Checks on drawn days that no curve keeps a wave where a step just after a gap would do better.

import ../trials/jumps

fn main() { jumps.check_days(10_000) }

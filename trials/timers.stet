// Days of evenly spaced steps, as watering on a timer gives.

import math { tau }
import random { Rng }
import ../support/days { rises }
import ./counting { Day, count_passes, expect_at_least }

// A level that switches between 2,000 and 2,250 at each of some times.
pub fn switches(times: [Int]) -> List<F64> {
  List.filled_by(1440, time => 2000.0 + 250.0 * F64(times.count(start => start <= time) % 2))
}

pub fn evenly(first: Int, period: Int, count: Size) -> List<Int> {
  List.filled_by(count, i => first + period * i)
}

type Timer = rising | switching | short_spells

// What the day does apart from its steps.
type Ground = flat | drying | swinging

// The day has some noise, and any even number of steps up to the most. If they aren't to be evenly
// spaced, they're at random times.
fn timer_day(timer: Timer, ground: Ground, most: Size, is_even: Bool, edit rng: Rng) -> Day {
  count = 2 * rng.between(1, most / 2)
  period = rng.between(1440 * 3 / 4, 1440) / count
  var times = evenly(rng.between(1, period - 1), period, count)
  if timer is :short_spells {
    spell = rng.between(period / 5, period)
    for i in 1..count by 2 { times[i] = times[i - 1] + spell }
  }

  if not is_even { times = times.map(_ => rng.between(1, 1439)) }
  var values = if timer is :rising { rises(times) } else { switches(times) }
  (cycles, phase) = (0.5 + 1.5 * rng.float(), rng.float())
  for time in 0..1440 {
    part = F64(time) / 1440.0
    values[time] += 3.0 * rng.normal() + match ground {
      :flat => 0.0
      :drying => -250.0 * F64(count) * part
      :swinging => 500.0 * (tau * (cycles * part + phase)).sin()
    }
  }

  Day { values, tolerance: 20.0 }
}

// Spacing a day's steps evenly mustn't make it much likelier to be lost.
fn check_timers(timer: Timer, ground: Ground, most: Size) {
  sums = 16 * most + if ground is :flat { 0 } else { 64 }
  uneven = count_passes(sums, 100, (edit rng) => timer_day(timer, ground, most, false, edit rng))
  even = count_passes(sums, 100, (edit rng) => timer_day(timer, ground, most, true, edit rng))
  expect_at_least(max(90, uneven - 4), even, "up to {most} steps, {timer.name}, {ground.name}")
}

pub fn check_each_timer(most: Size) {
  for timer in Timer.all {
    for ground in Ground.all { check_timers(timer, ground, most) }
  }
}

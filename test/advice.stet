// Follows the README's advice on choosing the numbers, and expects nine days in ten to come back.

import ../trials/advice { check_mixes }

fn main() {
  for noise in [0.0, 20.0] {
    check_mixes(288, noise, 50)
    check_mixes(2000, noise, 50)
  }
}

// Follows the README's advice on the longest day. The gate doesn't run this.

import ../trials/advice

fn main() {
  for noise in [0.0, 20.0] { advice.check_mixes(65_535, noise, 50) }
}

// More of the mixes of test/random_mixes.stet.
import /test/random_mixes

fn main() {
  for seed in 9..80 { random_mixes.run_seed(seed) }
}

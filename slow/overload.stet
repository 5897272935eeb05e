// More of the mixes of test/overload.stet.
import /test/overload

fn main() {
  for seed in 9..80 { overload.run_seed(seed) }
}

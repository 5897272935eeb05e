// The crash of test/full_of_events.stet, with a next editor that takes a minute to be late.
import /test/full_of_events
import /test/harness

fn main() {
  harness.run_broker("64M", port => full_of_events.run_small_events(port, :silent, 60s))
}

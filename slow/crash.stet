// The crash of test/crash.stet, with a next editor that takes a minute to be late.
import /test/crash
import /test/harness

fn main() {
  harness.run_broker("64M", port => crash.run_crash(port, :silent, 60s))
}

// Divides the supply among the ports.
import ./power { Milliwatts }
import ./state { PortState }
import ./timing { Timing }

// What's left of `power` after `used` is taken from it.
fn remainder(power: Milliwatts, used: Milliwatts) -> Milliwatts { power - min(used, power) }

// Lets each port move toward its share, as far as the power that's free allows. The ports are in
// order of priority.
pub fn divide(edit ports: [PortState], supply: Milliwatts, now: Duration, timing: Timing) {
  var free = supply
  for port in ports { free = remainder(free, port.held()) }

  for edit port in ports {
    before = port.promised
    port.pursue(port.target(before + free), free, now, timing)
    free -= port.promised - before
  }
}

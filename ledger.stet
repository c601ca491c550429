// Adds up the power that the ports hold, and what that leaves of the supply.
import ./power { Milliwatts }
import ./state { PortState }

pub spec fn total_promised(ports: [PortState]) -> Int { ports.sum(port => port.link.promised) }
pub spec fn total_held(ports: [PortState]) -> Int { ports.sum(port => port.link.held) }

// At startup the ports may hold more than the supply, since each is taken to be supplying its whole
// rating. Nothing can be promised until that's no longer so.
pub spec fn is_covered(ports: [PortState], supply: Milliwatts) -> Bool {
  total_held(ports) <= supply or total_promised(ports) == 0
}

// What's left of `power` after `used` is taken from it.
pub fn remainder(power: Milliwatts, used: Milliwatts) -> Milliwatts { power - min(used, power) }

// What no port holds.
pub fn free_power(ports: [PortState], supply: Milliwatts) -> Milliwatts {
  claim result == max(supply - total_held(ports), 0)

  var free = supply
  for port in ports { free = remainder(free, port.link.held) }
  free
}

pub fn held_by_stuck_ports(ports: [PortState]) -> Int {
  ports.sum(port => if port.phase is :stuck { Int(port.link.held) } else { 0 })
}

// Brings `supply` to `target`, but never down to less than the ports hold.
pub fn supply_needed(ports: [PortState], supply: Milliwatts, target: Milliwatts) -> Milliwatts {
  claim result == max(target, min(supply, total_held(ports)))

  max(target, supply - free_power(ports, supply))
}

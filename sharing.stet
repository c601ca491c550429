// Moves the ports toward their shares of the supply.
//
// A port that has more than its share is offered less at once, while one that has less has to wait
// until the difference is really free.
//
// A device that's backing off has no share beyond what it has, so it comes last for anything more.
import ./allotment { is_allotted, is_allotted_alike, remainder, stays_allotted, unshared }
import ./power { Level, Milliwatts }
import ./state { PortState }
import ./timing { Timing }

pub spec fn total_promised(ports: [PortState]) -> Int { ports.sum(port => port.link.promised) }
pub spec fn total_held(ports: [PortState]) -> Int { ports.sum(port => port.link.held) }

// At startup the ports may hold more than the supply, since each is taken to be supplying its whole
// rating. Nothing can be promised until that's no longer so.
pub spec fn is_covered(ports: [PortState], supply: Milliwatts) -> Bool {
  total_held(ports) <= supply or total_promised(ports) == 0
}

// The least supply, from `target` up, that covers the ports.
pub fn supply_needed(ports: [PortState], target: Milliwatts) -> Milliwatts {
  if ports.all(port => port.link.promised == 0) { return target }
  max(target, u32(ports.sum(port => Int(port.link.held))))
}

// What a device that's backing off takes of the power that's in nobody's share.
spec fn beyond_share(port: PortState) -> Int {
  if port.is_served() and port.is_backing_off() {
    port.target().cost() - port.share.cost()
  } else {
    0
  }
}

// A device that's backing off can add to its share only what's left once every port has its own,
// and those before it that are backing off have added to theirs.
pub spec fn has_only_unwanted_power(ports: [PortState], at: Int, supply: Milliwatts) -> Bool {
  if 0 <= at < ports.size and ports[at].is_served() and ports[at].is_backing_off() {
    ports[at].unwanted == unshared(ports, supply) - ports[..at].sum(beyond_share)
  }
}

// Whether a device is waiting for power that no port holds.
pub spec fn is_neglected(port: PortState, ports: [PortState], supply: Milliwatts) -> Bool {
  port.is_served() and port.can_pursue(port.target(), max(supply - total_held(ports), 0))
}

// Lets each port move toward its share, as far as the power that's free allows. The ports are in
// order of priority.
pub fn divide(edit ports: [PortState], supply: Milliwatts, now: Duration, timing: Timing) {
  proved require every port in ports { port.is_valid() }
  proved require total_promised(ports) <= supply and is_covered(ports, supply)
  proved require is_allotted(ports, supply)
  claim every port in ports { port.is_valid() }
  claim total_promised(ports) <= supply and is_covered(ports, supply)
  claim is_allotted(ports, supply)
  claim every at in 0..ports.size { has_only_unwanted_power(ports, at, supply) }
  claim every port in ports { not is_neglected(port, ports, supply) }

  // A new offer is of the level that was chosen for the port's budget.
  claim every at in 0..ports.size {
    if ports[at].phase is :offering(level) and ports[at].phase != (old ports)[at].phase {
      level == ports[at].target()
    }
  }

  var free = supply   // what no port holds
  var spare = supply  // what's in nobody's share
  for at, port in ports {
    invariant free + total_promised(ports[..at]) <= supply or free == 0
    invariant free == max(supply - total_held(ports[..at]), 0)
    invariant spare == unshared(ports[..at], supply)

    free = remainder(free, port.link.held)
    spare = remainder(spare, spoken_for(port))
  }

  for at in 0..ports.size {
    invariant spare == unshared(ports, supply)
    invariant every i in 0..ports.size { is_allotted_alike(ports[i], (old ports)[i]) }
    invariant every i in 0..ports.size {
      if ports[i].phase is :offering(level) and ports[i].phase != (old ports)[i].phase {
        i < at and not ports[i].is_backing_off() and level == ports[i].target()
      }
    }

    invariant free == max(supply - total_held(ports), 0)
    invariant every i in 0..at {
      if ports[i].is_served() and not ports[i].is_backing_off() {
        not ports[i].can_pursue(ports[i].target(), free)
      }
    }

    invariant total_promised(ports) + free <= supply
    invariant total_held(ports) + free <= supply or (free == 0 and total_promised(ports) == 0)
    invariant every port in ports { port.is_valid() }

    edit port = ports[at]
    if not port.is_served() or port.is_backing_off() { continue }
    port.pursue(port.share, edit free, now, timing)
  }

  for at in 0..ports.size {
    invariant spare == unshared(ports, supply) - ports[..at].sum(beyond_share)
    invariant every i in 0..ports.size { is_allotted_alike(ports[i], (old ports)[i]) }
    invariant every i in 0..at {
      if ports[i].is_served() and ports[i].is_backing_off() {
        ports[i].unwanted == unshared(ports, supply) - ports[..i].sum(beyond_share)
      }
    }

    invariant every i in 0..ports.size {
      if ports[i].phase is :offering(level) and ports[i].phase != (old ports)[i].phase {
        (i < at or not ports[i].is_backing_off()) and level == ports[i].target()
      }
    }

    invariant free == max(supply - total_held(ports), 0)
    invariant every i in 0..ports.size {
      if ports[i].is_served() and (i < at or not ports[i].is_backing_off()) {
        not ports[i].can_pursue(ports[i].target(), free)
      }
    }

    invariant total_promised(ports) + free <= supply
    invariant total_held(ports) + free <= supply or (free == 0 and total_promised(ports) == 0)
    invariant every port in ports { port.is_valid() }

    edit port = ports[at]
    if not port.is_served() or not port.is_backing_off() { continue }
    target = take_unwanted(edit port, edit spare)
    port.pursue(target, edit free, now, timing)
  }

  proof stays_allotted(ports, old ports, supply)
}

// Works out what the devices that are backing off can have, as `divide` does, but offers nothing.
pub fn share_unwanted(edit ports: [PortState], supply: Milliwatts) {
  var spare = supply
  for port in ports { spare = remainder(spare, spoken_for(port)) }
  for edit port in ports {
    if port.is_served() and port.is_backing_off() { _ = take_unwanted(edit port, edit spare) }
  }
}

fn spoken_for(port: PortState) -> Milliwatts {
  if port.is_served() { port.share.cost() } else { port.link.held }
}

// Lets a device that's backing off add to its share from `spare`, and returns its target.
fn take_unwanted(edit port: PortState, edit spare: Milliwatts) -> Level {
  port.unwanted = spare
  target = port.target()
  spare -= target.cost() - port.share.cost()
  target
}

pub fn free_power(ports: [PortState], supply: Milliwatts) -> Milliwatts {
  var free = supply
  for port in ports { free = remainder(free, port.link.held) }
  free
}

pub fn held_by_stuck_ports(ports: [PortState]) -> Int {
  ports.sum(port => if port.phase is :stuck { Int(port.link.held) } else { 0 })
}

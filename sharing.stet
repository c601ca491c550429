// Moves the ports toward their shares of the supply.
//
// A port that has more than its share is offered less at once, while one that has less has to wait
// until the difference is really free.
//
// A device that's backing off has no share beyond what it has, so it comes last for anything more.
import ./allotment {
  allot, can_be_allotted, is_allotted, is_allotted_alike, remainder, stays_allotted, unshared,
}
import ./power { Milliwatts }
import ./state { PortState }
import ./timing { Timing }

pub spec fn total_promised(ports: [PortState]) -> Int { ports.sum(port => port.link.promised) }
pub spec fn total_held(ports: [PortState]) -> Int { ports.sum(port => port.link.held) }

// At startup the ports may hold more than the supply, since each is taken to be supplying its whole
// rating. Nothing can be promised until that's no longer so.
pub spec fn is_covered(ports: [PortState], supply: Milliwatts) -> Bool {
  total_held(ports) <= supply or total_promised(ports) == 0
}

spec fn hold_the_same(ports: [PortState], earlier: [PortState]) -> Bool {
  ports.size == earlier.size and every at in 0..ports.size {
    ports[at].link.promised == earlier[at].link.promised
      and ports[at].link.held == earlier[at].link.held
  }
}

// Whether no promise has grown beyond its port's guarantee.
pub spec fn keep_to_guarantees(ports: [PortState], earlier: [PortState]) -> Bool {
  ports.size == earlier.size and every at in 0..ports.size {
    ports[at].link.promised <= max(earlier[at].link.promised, ports[at].guarantee)
  }
}

// Brings `supply` to `target`, but never down to less than the ports hold.
pub fn supply_needed(ports: [PortState], supply: Milliwatts, target: Milliwatts) -> Milliwatts {
  claim result == max(target, min(supply, total_held(ports)))

  max(target, supply - free_power(ports, supply))
}

// What a device that's backing off takes of the power that's in nobody's share.
spec fn beyond_share(port: PortState) -> Int {
  if port.is_served() and port.is_backing_off() {
    port.target().cost() - port.plan.share.cost()
  } else {
    0
  }
}

// A device that's backing off can add to its share only what's left once every port has its own,
// and those before it that are backing off have added to theirs.
pub spec fn has_only_unwanted_power(ports: [PortState], at: Int, supply: Milliwatts) -> Bool {
  if 0 <= at < ports.size and ports[at].is_served() and ports[at].is_backing_off() {
    ports[at].plan.unwanted == unshared(ports, supply) - ports[..at].sum(beyond_share)
  }
}

// Whether every port's target is up to date.
pub spec fn is_planned(ports: [PortState], supply: Milliwatts) -> Bool {
  is_allotted(ports, supply)
    and every at in 0..ports.size { has_only_unwanted_power(ports, at, supply) }
}

pub spec fn is_planned_alike(port: PortState, earlier: PortState) -> Bool {
  is_allotted_alike(port, earlier)
    and port.is_backing_off() == earlier.is_backing_off()
    and port.plan.unwanted == earlier.plan.unwanted
    and beyond_share(port) == beyond_share(earlier)
}

// The targets stay right for as long as no port's demand changes.
pub proof fn stays_planned(ports: [PortState], earlier: [PortState], supply: Milliwatts) {
  require is_planned(earlier, supply) and ports.size == earlier.size
  require every at in 0..ports.size { is_planned_alike(ports[at], earlier[at]) }
  claim is_planned(ports, supply)

  stays_allotted(ports, earlier, supply)
  prove every at in 0..ports.size {
    ports[..at].sum(beyond_share) == earlier[..at].sum(beyond_share)
  }
}

// Whether a device is waiting for power that no port holds.
pub spec fn is_neglected(
  port: PortState,
  ports: [PortState],
  supply: Milliwatts,
  is_rationing: Bool,
) -> Bool {
  port.is_served() and port.can_pursue(port.aim(is_rationing), max(supply - total_held(ports), 0))
}

// Works out the shares, and what's then left for each device that's backing off. It offers nothing.
pub fn plan(edit ports: [PortState], supply: Milliwatts) {
  proved require can_be_allotted(ports, supply) and every port in ports { port.is_valid() }
  claim every at in 0..ports.size { ports[at].is_replanned((old ports)[at]) }
  claim is_planned(ports, supply)

  allot(edit ports, supply)
  spec allotted = ports

  var spare = supply  // what's in nobody's share
  for at, port in ports {
    invariant spare == unshared(ports[..at], supply)

    spare = remainder(spare, if port.is_served() { port.plan.share.cost() } else { port.link.held })
  }

  for at in 0..ports.size {
    invariant spare == unshared(ports, supply) - ports[..at].sum(beyond_share)
    invariant every i in 0..ports.size {
      is_allotted_alike(ports[i], allotted[i]) and ports[i].is_replanned((old ports)[i])
    }

    invariant every i in 0..at { has_only_unwanted_power(ports, i, supply) }

    edit port = ports[at]
    if not port.is_served() or not port.is_backing_off() { continue }
    port.plan.unwanted = spare
    prove port.is_valid() and port.has_fair_share()
    spare -= port.target().cost() - port.plan.share.cost()
  }

  proof stays_allotted(ports, allotted, supply)
}

// Lets each port move toward its share, as far as the power that's free allows. The ports are in
// order of priority.
pub fn divide(
  edit ports: [PortState],
  supply: Milliwatts,
  is_rationing: Bool,
  now: Duration,
  timing: Timing,
) {
  proved require every port in ports { port.is_valid() }
  proved require is_planned(ports, supply)
  claim every port in ports { port.is_valid() }
  claim is_allotted(ports, supply)
  claim every at in 0..ports.size { has_only_unwanted_power(ports, at, supply) }
  claim every port in ports { not is_neglected(port, ports, supply, is_rationing) }

  // The ports may hold more than a supply that has just been lowered, and then no promise grows.
  claim total_held(ports) <= supply or hold_the_same(ports, old ports)
  claim if is_covered(old ports, supply) {
    total_promised(ports) <= supply and is_covered(ports, supply)
  }

  claim if is_rationing { keep_to_guarantees(ports, old ports) }

  // A new offer is of the level that was chosen for the port's budget.
  claim every at in 0..ports.size {
    if ports[at].phase is :offering(level) and ports[at].phase != (old ports)[at].phase {
      level == ports[at].aim(is_rationing)
    }
  }

  var free = free_power(ports, supply)
  for at in 0..ports.size {
    invariant every i in 0..ports.size { is_planned_alike(ports[i], (old ports)[i]) }
    invariant every i in 0..ports.size {
      if ports[i].phase is :offering(level) and ports[i].phase != (old ports)[i].phase {
        i < at and not ports[i].is_backing_off() and level == ports[i].aim(is_rationing)
      }
    }

    invariant free == max(supply - total_held(ports), 0)
    invariant every i in 0..at {
      if ports[i].is_served() and not ports[i].is_backing_off() {
        not ports[i].can_pursue(ports[i].aim(is_rationing), free)
      }
    }

    invariant total_held(ports) <= supply or hold_the_same(ports, old ports)
    invariant every port in ports { port.is_valid() }
    invariant if is_rationing { keep_to_guarantees(ports, old ports) }

    edit port = ports[at]
    if not port.is_served() or port.is_backing_off() { continue }
    port.pursue(is_rationing, edit free, now, timing)
  }

  for at in 0..ports.size {
    invariant every i in 0..ports.size { is_planned_alike(ports[i], (old ports)[i]) }
    invariant every i in 0..ports.size {
      if ports[i].phase is :offering(level) and ports[i].phase != (old ports)[i].phase {
        (i < at or not ports[i].is_backing_off()) and level == ports[i].aim(is_rationing)
      }
    }

    invariant free == max(supply - total_held(ports), 0)
    invariant every i in 0..ports.size {
      if ports[i].is_served() and (i < at or not ports[i].is_backing_off()) {
        not ports[i].can_pursue(ports[i].aim(is_rationing), free)
      }
    }

    invariant total_held(ports) <= supply or hold_the_same(ports, old ports)
    invariant every port in ports { port.is_valid() }
    invariant if is_rationing { keep_to_guarantees(ports, old ports) }

    edit port = ports[at]
    if not port.is_served() or not port.is_backing_off() { continue }
    port.pursue(is_rationing, edit free, now, timing)
  }

  proof stays_planned(ports, old ports, supply)
}

// What no port holds.
pub fn free_power(ports: [PortState], supply: Milliwatts) -> Milliwatts {
  claim result == max(supply - total_held(ports), 0)

  var free = supply
  for port in ports { free = remainder(free, port.link.held) }
  free
}

pub fn held_by_stuck_ports(ports: [PortState]) -> Int {
  ports.sum(port => if port.phase is :stuck { Int(port.link.held) } else { 0 })
}

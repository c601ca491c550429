// Starts ports and makes offers, to move each device toward the level that was planned for it.
//
// A port that has more than its share is offered less at once, while one that has less has to wait
// until the difference is really free.
import ./ledger { free_power, is_covered, total_held, total_promised }
import ./planner {
  has_only_unwanted_power, is_allotted, is_planned, is_planned_alike, stays_planned,
}
import ./power { Milliwatts }
import ./state { PortState }
import ./timing { Timing }

spec fn hold_the_same(ports: [PortState], earlier: [PortState]) -> Bool {
  ports.size == earlier.size and every at in 0..ports.size {
    ports[at].link.promised == earlier[at].link.promised
      and ports[at].link.held == earlier[at].link.held
  }
}

// Whether no promise has grown beyond its port's guarantee.
pub spec fn keep_to_guarantees(ports: [PortState], earlier: [PortState]) -> Bool {
  ports.size == earlier.size and every at in 0..ports.size {
    ports[at].link.promised <= max(earlier[at].link.promised, ports[at].guarantee)
  }
}

// Whether a device is waiting for power that no port holds.
pub spec fn is_neglected(
  port: PortState,
  ports: [PortState],
  supply: Milliwatts,
  is_rationing: Bool,
) -> Bool {
  port.is_served() and port.can_pursue(port.aim(is_rationing), max(supply - total_held(ports), 0))
}

// Lets each port move toward its share, as far as the power that's free allows. The ports are in
// order of priority.
pub fn make_offers(
  edit ports: [PortState],
  supply: Milliwatts,
  is_rationing: Bool,
  now: Duration,
  timing: Timing,
) {
  proved require every port in ports { port.is_valid() }
  proved require is_planned(ports, supply)
  claim every port in ports { port.is_valid() }
  claim is_allotted(ports, supply)
  claim every at in 0..ports.size { has_only_unwanted_power(ports, at, supply) }
  claim every port in ports { not is_neglected(port, ports, supply, is_rationing) }

  // The ports may hold more than a supply that has just been lowered, and then no promise grows.
  claim total_held(ports) <= supply or hold_the_same(ports, old ports)
  claim if is_covered(old ports, supply) {
    total_promised(ports) <= supply and is_covered(ports, supply)
  }

  claim if is_rationing { keep_to_guarantees(ports, old ports) }

  // A new offer is of the level that was chosen for the port's budget.
  claim every at in 0..ports.size {
    if ports[at].phase is :offering(level) and ports[at].phase != (old ports)[at].phase {
      level == ports[at].aim(is_rationing)
    }
  }

  // A device that's backing off has no claim on more than it has, so it comes last.
  var free = free_power(ports, supply)
  take_turn(edit ports, :in_good_standing, edit free, is_rationing, now, timing)
  take_turn(edit ports, :backing_off, edit free, is_rationing, now, timing)
  proof stays_planned(ports, old ports, supply)
}

type Turn = in_good_standing | backing_off

fn Turn.includes(self, port: PortState) -> Bool {
  port.is_served() and port.is_backing_off() == (self is :backing_off)
}

// Lets the ports of one turn pursue their aims, and takes what they promise out of `free`.
fn take_turn(
  edit ports: [PortState],
  turn: Turn,
  edit free: Milliwatts,
  is_rationing: Bool,
  now: Duration,
  timing: Timing,
) {
  proved require every port in ports {
    port.is_valid() and if port.is_served() { port.has_fair_share() }
  }

  claim free + total_held(ports) == old free + total_held(old ports) and free <= old free
  claim old free > 0 or hold_the_same(ports, old ports)
  claim if is_rationing { keep_to_guarantees(ports, old ports) }
  claim every at in 0..ports.size {
    ports[at].is_valid() and is_planned_alike(ports[at], (old ports)[at])
  }

  claim every at in 0..ports.size {
    if turn.includes(ports[at]) {
      has_pursued(ports[at], (old ports)[at], free, is_rationing)
    } else {
      identical(ports[at], (old ports)[at])
    }
  }

  for at in 0..ports.size {
    invariant free + total_held(ports) == old free + total_held(old ports) and free <= old free
    invariant old free > 0 or hold_the_same(ports, old ports)
    invariant if is_rationing { keep_to_guarantees(ports, old ports) }
    invariant every i in 0..ports.size {
      ports[i].is_valid() and is_planned_alike(ports[i], (old ports)[i])
    }

    invariant every i in 0..ports.size {
      if i < at and turn.includes(ports[i]) {
        has_pursued(ports[i], (old ports)[i], free, is_rationing)
      } else {
        identical(ports[i], (old ports)[i])
      }
    }

    edit port = ports[at]
    if turn.includes(port) { port.pursue(is_rationing, edit free, now, timing) }
  }
}

// Whether a port has done all that the free power allows, and any new offer is of its aim.
spec fn has_pursued(port: PortState, earlier: PortState, free: Int, is_rationing: Bool) -> Bool {
  not port.can_pursue(port.aim(is_rationing), free)
    and if port.phase is :offering(level) and port.phase != earlier.phase {
      level == port.aim(is_rationing)
    }
}

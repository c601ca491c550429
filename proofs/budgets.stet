// The facts that the proofs carry from one step of working out the shares to the next.
part of planner

spec fn can_be_allotted(ports: [PortState], supply: Milliwatts) -> Bool {
  is_in_order(ports)
    and total_guaranteed(ports) <= supply
    and every port in ports { port.has_kept_its_level() }
}

// Working out the shares changes only a port's plan, and not the unwanted power that's left for it.
spec fn is_reallotted(port: PortState, earlier: PortState) -> Bool {
  port.is_replanned(earlier) and port.plan.unwanted == earlier.plan.unwanted
}

spec fn are_reallotted(ports: [PortState], earlier: [PortState]) -> Bool {
  ports.size == earlier.size and every at in 0..ports.size { is_reallotted(ports[at], earlier[at]) }
}

spec fn is_sound(port: PortState) -> Bool {
  port.has_kept_its_level() and if port.is_served() { port.has_sound_share() }
}

// Whether what's set aside for a device already leaves out what it has passed up.
spec fn keeps_reserve(port: PortState) -> Bool {
  if port.is_served() {
    if port.plan.is_curbed {
      port.plan.reserved <= port.plan.share.cost()
    } else {
      port.would_take(port.best_offer(port.plan.reserved))
    }
  }
}

spec fn keep_reserves(ports: [PortState], earlier: [PortState]) -> Bool {
  ports.size == earlier.size and every at in 0..ports.size {
    if keeps_reserve(earlier[at]) { keeps_reserve(ports[at]) }
  }
}

// Whether shares have only been moved between these ports and `spare`, and are still sound.
spec fn have_moved_shares(
  ports: [PortState],
  spare: Int,
  earlier: [PortState],
  earlier_spare: Int,
) -> Bool {
  are_reallotted(ports, earlier)
    and spare + ports.sum(in_share) == earlier_spare + earlier.sum(in_share)
    and every at in 0..ports.size {
      is_sound(ports[at])
        and ports[at].plan.reserved == earlier[at].plan.reserved
        and if earlier[at].plan.is_curbed { ports[at].plan.is_curbed }
    }
}

// The same, for a step that leaves what's due alone.
spec fn have_traded(
  ports: [PortState],
  spare: Int,
  earlier: [PortState],
  earlier_spare: Int,
) -> Bool {
  have_moved_shares(ports, spare, earlier, earlier_spare) and keep_reserves(ports, earlier)
}

// Whether no device that's open could have a better level on what's spare.
spec fn have_their_best(ports: [PortState], spare: Int) -> Bool {
  every port in ports {
    if is_open(port) {
      port.is_best_within(port.plan.share, port.plan.share.cost() + spare)
    }
  }
}

// Whether an open device's share has become what's due to it, and nothing else has changed.
spec fn has_recorded_due(port: PortState, earlier: PortState) -> Bool {
  port.is_replanned(earlier)
    and port.plan
      == if is_open(earlier) {
        Plan { ..earlier.plan, due: earlier.plan.share }
      } else {
        earlier.plan
      }
}

spec fn can_trade(ports: [PortState], spare: Int) -> Bool {
  spare + ports.sum(in_share) <= u32.max_value() and every port in ports { is_sound(port) }
}

// What's set aside for a device before it's known how far the floors fit.
spec fn has_first_claim(port: PortState, pass: Pass) -> Bool {
  floor = port.floor().cost()
  is_first = port.has_floor() or (pass is :find_due and port.has_lost(floor))
  port.plan.reserved == if is_first { floor } else { starting_power }
}

// Whether no device has been curbed since `earlier`, because each would take its share.
spec fn are_content(ports: [PortState], earlier: [PortState]) -> Bool {
  ports.size == earlier.size and every at in 0..ports.size {
    ports[at].plan.share == earlier[at].plan.share
      and ports[at].plan.is_curbed == earlier[at].plan.is_curbed
      and if is_open(ports[at]) { ports[at].would_take(ports[at].plan.share) }
  }
}

// The guarantees fit the supply, so the other ports' floors leave room for this one's.
proof fn leaves_room(ports: [PortState], at: Int, supply: Milliwatts) {
  require 0 <= at < ports.size and total_guaranteed(ports) <= supply
  require every port in ports { in_floor(port) <= port.guarantee }
  claim ports.sum(in_floor) - in_floor(ports[at]) + ports[at].guarantee <= supply
}

// One share and what's spare fit in a Milliwatts.
proof fn fits(ports: [PortState], at: Int, spare: Int) {
  require 0 <= at < ports.size and spare + ports.sum(in_share) <= u32.max_value()
  claim spare + in_share(ports[at]) <= u32.max_value()
}

// What a priority leaves doesn't depend on the shares of lower ones.
proof fn takes_the_same(a: [PortState], b: [PortState], priority: Int) {
  require a.size == b.size and every i in 0..a.size {
    a[i].priority == b[i].priority
      and in_floor(a[i]) == in_floor(b[i])
      and if a[i].priority >= priority { in_share(a[i]) == in_share(b[i]) }
  }

  claim taken(a, priority) == taken(b, priority)
}

proof fn takes_every_share(ports: [PortState], priority: Int) {
  require every port in ports {
    port.priority >= priority or in_share(port) == in_floor(port)
  }

  claim taken(ports, priority) == ports.sum(in_share)
}

proof fn has_the_same_available(a: [PortState], b: [PortState], supply: Milliwatts) {
  require a.size == b.size and every i in 0..a.size {
    in_floor(a[i]) == in_floor(b[i]) and withheld(a[i]) == withheld(b[i])
  }

  claim available(a, supply) == available(b, supply)
}

// The shares stay right for as long as no port's demand changes.
proof fn stays_allotted(ports: [PortState], earlier: [PortState], supply: Milliwatts) {
  require is_allotted(earlier, supply) and ports.size == earlier.size
  require every at in 0..ports.size { is_allotted_alike(ports[at], earlier[at]) }
  claim is_allotted(ports, supply) and unshared(ports, supply) == unshared(earlier, supply)

  has_the_same_available(ports, earlier, supply)
  prove every at in 0..ports.size {
    taken(ports, ports[at].priority) == taken(earlier, ports[at].priority)
  } by {
    takes_the_same(ports, earlier, ports[at].priority)
  }
}

spec fn is_allotted_alike(port: PortState, earlier: PortState) -> Bool {
  port.is_served() == earlier.is_served()
    and withheld(port) == withheld(earlier)
    and port.priority == earlier.priority
    and port.plan.reserved == earlier.plan.reserved
    and port.plan.share == earlier.plan.share
    and port.plan.budget == earlier.plan.budget
    and port.plan.is_curbed == earlier.plan.is_curbed
    and port.floor() == earlier.floor()
    and if earlier.has_fair_share() { port.has_fair_share() }
}

// Every device's budget includes the power that's in nobody's share.
pub proof fn wastes_nothing(ports: [PortState], at: Int, supply: Milliwatts) {
  require is_allotted(ports, supply) and 0 <= at < ports.size and ports[at].is_served()
  claim ports[at].plan.share.cost() + unshared(ports, supply) <= ports[at].plan.budget
}

pub spec fn is_planned_alike(port: PortState, earlier: PortState) -> Bool {
  is_allotted_alike(port, earlier)
    and port.is_backing_off() == earlier.is_backing_off()
    and port.plan.unwanted == earlier.plan.unwanted
    and beyond_share(port) == beyond_share(earlier)
}

// The targets stay right for as long as no port's demand changes.
pub proof fn stays_planned(ports: [PortState], earlier: [PortState], supply: Milliwatts) {
  require is_planned(earlier, supply) and ports.size == earlier.size
  require every at in 0..ports.size { is_planned_alike(ports[at], earlier[at]) }
  claim is_planned(ports, supply)

  stays_allotted(ports, earlier, supply)
  prove every at in 0..ports.size {
    ports[..at].sum(beyond_share) == earlier[..at].sum(beyond_share)
  }
}

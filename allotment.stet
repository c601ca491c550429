// Works out each port's share of the supply.
//
// Shares say where the ports should end up, and are worked out afresh on each poll. The floors are
// set aside first, and the rest goes to each priority in turn.
import ./power { Milliwatts, starting_power }
import ./state { PortState }

// What a port counts for before the rest is shared out, and what it takes of that rest.
spec fn set_aside(port: PortState) -> Int {
  if port.is_served() { port.reserved } else { port.link.held }
}

spec fn extra(port: PortState) -> Int {
  if port.is_served() { port.share.cost() - port.reserved } else { 0 }
}

spec fn beyond_floors(ports: [PortState], supply: Milliwatts) -> Int {
  max(supply - ports.sum(set_aside), 0)
}

// The power that's in nobody's share.
pub spec fn unshared(ports: [PortState], supply: Milliwatts) -> Int {
  beyond_floors(ports, supply) - ports.sum(extra)
}

// A device's budget is its floor, and whatever the ports before it left of the rest.
pub spec fn has_its_budget(ports: [PortState], at: Int, supply: Milliwatts) -> Bool {
  if 0 <= at < ports.size and ports[at].is_served() {
    ports[at].budget == ports[at].reserved + beyond_floors(ports, supply) - ports[..at].sum(extra)
  }
}

// What's left of `power` after `used` is taken from it.
pub fn remainder(power: Milliwatts, used: Milliwatts) -> Milliwatts { power - min(used, power) }

// Gives each device its share, and returns the power that's in none. The ports are in order of
// priority.
pub fn allot(edit ports: [PortState], supply: Milliwatts) -> Milliwatts {
  claim result == unshared(ports, supply)
  claim every at in 0..ports.size { has_its_budget(ports, at, supply) }

  var spare = reserve_floors(edit ports, supply)
  for edit port in ports {
    if not port.is_served() { continue }
    port.budget = port.reserved + spare
    port.share = port.share_of(port.best_offer(port.budget))
    spare = port.budget - port.share.cost()
  }

  spare
}

// Sets aside each device's floor, and returns what's left. If ports that aren't being served hold
// so much that the floors don't all fit, those that the devices already have come first.
fn reserve_floors(edit ports: [PortState], supply: Milliwatts) -> Milliwatts {
  var spare = supply
  for edit port in ports {
    if port.is_served() {
      floor = port.floor_cost()
      port.reserved = if port.present_level().cost() >= floor { floor } else { starting_power }
      spare = remainder(spare, port.reserved)
    } else {
      spare = remainder(spare, port.link.held)
    }
  }

  for edit port in ports {
    if not port.is_served() or port.reserved == port.guarantee { continue }
    available = port.reserved + spare
    port.reserved = port.best_offer(min(port.guarantee, available)).cost()
    spare = available - port.reserved
  }

  spare
}

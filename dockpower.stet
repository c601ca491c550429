// Negotiates voltage and current with everything that's plugged into a dock.
//
// Make a `Dock`, provide `Controller`, and call `poll` every few milliseconds.

pub module

part proofs/rules

import ./controller { Controller, PortNumber }
import ./ledger
import ./link { Link }
import ./offering
import ./planner
import ./power { Milliwatts, Rating, starting_power }
import ./rationing { Rationing }
import ./state { PortState }
import ./status { Overview, Status }
import ./timing { Timing }

pub data PortConfig {
  rating: Rating,
  priority: Int = 0,  // A higher one is served first, and equal ones share evenly.

  // The power that this port's device can count on, whatever its priority. It counts as at least
  // the starting power, and at most the rating.
  guarantee: Milliwatts = starting_power,
}

fn PortConfig.counted_guarantee(self) -> Milliwatts {
  claim result == min(max(@guarantee, 2500), @rating.voltage.volts * @rating.milliamps)

  @guarantee.clamp(starting_power, @rating.milliwatts())
}

// The supply has to cover every port's guarantee at once.
pub data SupplyTooSmall { needed: Int }

pub SupplyTooSmall is Shown {
  fn text(self) -> Text { "these ports need a supply of at least {@needed} mW" }
}

// It can't be copied, since two copies would each promise the same power.
pub unique type Dock {
  // What the dock relies on. It's above the target only until the ports have given enough back.
  pub readonly supply: Milliwatts,

  // The latest figure that was accepted, which is what's shared out.
  pub readonly target_supply: Milliwatts,
  timing: Timing,
  rationing: Rationing,
  ports: List<PortState>,                // in the order that they're served
  configs: ProofOnly<List<PortConfig>>,  // what `Dock.new` was given
}
  // Promised milliwatts never total more than the supply provides.
  claim ledger.total_promised(@ports) <= @supply

  // Nor do they when they're added to what any port may be supplying from before the driver
  // started.
  claim ledger.is_covered(@ports, @supply)

  // The supply is the target, unless the ports hold more, and then it's no more than they hold.
  claim @target_supply <= @supply <= max(@target_supply, ledger.total_held(@ports))

  // Power that a port may be using is never said to be free to take away.
  claim every pub method { @supply >= min(old @supply, ledger.total_held(@ports)) }

  claim every port in @ports { port.is_valid() }

  // A port that has been cut three times for too high a starting voltage is off, or being drained.
  claim every port in @ports {
    port.device.faults.overvoltages < 3 or port.phase is :unknown | :discharging | :stuck | :off
  }

  // The guarantees always fit, and each is at least the starting power.
  claim planner.total_guaranteed(@ports) <= @target_supply
  claim planner.total_guaranteed(@ports) == @configs.sum(port => port.counted_guarantee())

  // The shares are never out of date, though most polls don't work them out.
  claim planner.is_planned(@ports, @target_supply)

  // Each port that was configured has one record, with the settings that it was given.
  claim @ports.size == @configs.size and @rationing.floor_delays.size == @configs.size
  claim every number in 0..@configs.size {
    any port in @ports { port.link.number == number }
  }
  claim every port in @ports {
    port.link.number < @configs.size
      and port.link.rating == @configs[port.link.number].rating
      and port.priority == @configs[port.link.number].priority
      and port.guarantee == @configs[port.link.number].counted_guarantee()
  }

  // The records are in order of priority, so no number is there twice.
  claim every later in 0..@ports.size {
    every earlier in 0..later {
      is_served_before(@configs, @ports[earlier].link.number, @ports[later].link.number)
    }
  }

spec fn is_served_before(configs: [PortConfig], a: Int, b: Int) -> Bool {
  0 <= a < configs.size
    and 0 <= b < configs.size
    and (configs[a].priority > configs[b].priority
      or (configs[a].priority == configs[b].priority and a < b))
}

// Makes a dock whose ports are numbered as they are in `ports`. It sends nothing until it's polled.
pub fn Dock.new(supply: Milliwatts, ports: [PortConfig], timing: Timing = Timing {}) -> Dock
    fails SupplyTooSmall {
  claim fails == (supply < ports.sum(port => port.counted_guarantee()))
  claim if succeeds {
    result.supply == supply
      and result.target_supply == supply
      and result.timing == timing
      and result.configs == ports
  }

  needed = ports.sum(port => Int(port.counted_guarantee()))
  if supply < needed { fail SupplyTooSmall { needed } }

  var numbers = List.filled_by(ports.size, number => number)
  numbers.sort_with((a, b) => ports[a].priority > ports[b].priority)
  states = numbers.map(number => {
    config = ports[number]
    PortState.new(number, config.rating, config.priority, config.counted_guarantee())
  })

  // Sorting the ports doesn't change what their guarantees total.
  spec guarantees = range_list(0, ports.size).map(number => ports[number].counted_guarantee())
  prove guarantees == ports.map(port => port.counted_guarantee())
  proof permutation_sum(
    numbers,
    range_list(0, ports.size),
    number => ports[number].counted_guarantee(),
  )
  prove planner.total_guaranteed(states) == numbers.sum(number => ports[number].counted_guarantee())
  prove planner.total_guaranteed(states) == needed
  Dock {
    supply,
    target_supply: supply,
    timing,
    rationing: Rationing.new(supply, ports.size),
    ports: states,
    configs: proof_only(copy ports),
  }
}

// Gives the dock a new supply to share out. It sends nothing and never waits, so it can't take back
// what's promised: before you take power away, poll until the dock's `supply` is down to this one.
pub fn Dock.set_supply(edit self, supply: Milliwatts) fails SupplyTooSmall uses nothing {
  claim fails == (supply < @configs.sum(port => port.counted_guarantee()))
  claim if fails or supply == old @target_supply { identical(self, old self) }
  claim if succeeds {
    @target_supply == supply and supply <= @supply <= max(supply, old @supply)
  }

  claim @timing == old @timing and @configs == old @configs
  claim terminates
  claim never panics
  claim never allocates

  // Only the shares change, so each port keeps its power, its step, its back-off and its failed
  // voltages.
  claim every at in 0..@ports.size { @ports[at].is_replanned((old @ports)[at]) }

  needed = @ports.sum(port => Int(port.guarantee))
  if supply < needed { fail SupplyTooSmall { needed } }
  if supply == @target_supply { return }

  @target_supply = supply
  @supply = ledger.supply_needed(@ports, @supply, supply)
  planner.plan(edit @ports, supply)
}

// Reads each controller once, and takes the next step on each port. It never waits. `now` is the
// time on any clock that doesn't go backward, such as the time since boot.
pub fn Dock.poll(edit self, now: Duration) uses Controller {
  claim @target_supply == old @target_supply and @timing == old @timing and @configs == old @configs

  // Each of these keeps one rule, which proofs/rules.stet spells out.
  claim @lowers_supply_safely(old self)
  claim @keeps_floors()
  claim @follows_priority()
  claim @wastes_no_power()
  claim if @rationing.is_on { @keeps_to_rations(old self) }

  // No command can get around the rules in link.stet, and those are told the true time.
  claim never uses Controller except [Link.read, Link.discharge, Link.drive, Link.send]
  claim before Link.read(_, time) { time == now }
  claim before Link.send(_, _, time) { time == now }

  @rationing.update(@ports, @supply, @target_supply, now, @timing)

  // Even shares take a search, which most polls can skip.
  var has_changed = false
  for at in 0..@ports.size {
    invariant every i in 0..@ports.size {
      has_changed or planner.is_planned_alike(@ports[i], (old @ports)[i])
    }

    invariant every i in 0..@ports.size { @ports[i].link.promised <= (old @ports)[i].link.promised }

    edit port = @ports[at]
    demand = port.demand()
    port.service(now, @timing)
    if port.demand() != demand { has_changed = true }
  }

  if has_changed {
    planner.plan(edit @ports, @target_supply)
  } else {
    proof planner.stays_planned(@ports, old @ports, @target_supply)
  }

  offering.make_offers(edit @ports, @target_supply, @rationing.is_on, now, @timing)

  // The supply still covers the ports, and comes down by what they've given back.
  prove ledger.total_promised(@ports) <= ledger.total_held(@ports)
  prove ledger.is_covered(@ports, @supply)
  if @supply > @target_supply {
    @supply = ledger.supply_needed(@ports, @supply, @target_supply)
  }

  prove ledger.total_promised(@ports) <= @supply

  prove every at in 0..@ports.size {
    if @ports[at].is_served() {
      @ports[at].plan.share.cost() + planner.unshared(@ports, @target_supply)
        <= @ports[at].plan.budget
    }
  } by {
    if @ports[at].is_served() { planner.wastes_nothing(@ports, at, @target_supply) }
  }
}

// The power that's promised to all the ports together.
pub fn Dock.promised(self) -> Int {
  claim result == ledger.total_promised(@ports) and result <= @supply

  @ports.sum(port => Int(port.link.promised))
}

// How a port stood at the latest poll, or none if the dock has no such port. Its reasons go by the
// target supply, even if that has been changed since.
pub fn Dock.status(self, number: PortNumber) -> Status? {
  claim (result is not none) == (number < @configs.size)
  claim if result is some(found) { found.number == number }

  port = try @ports.first_where(each => each.link.number == number)
  status.of(port, @overview())
}

// A line for the supply and one for each port, which says why any device is charging slowly.
pub fn Dock.report(self) -> Text {
  var text = "{status.watts(@promised())} of {status.watts(@supply)} promised"
  overview = @overview()
  var lines = @ports.map(port => status.of(port, overview))
  lines.sort_by_int(line => line.number)
  for line in lines { text.add("\n{line}") }
  text
}

fn Dock.overview(self) -> Overview {
  Overview {
    supply: @target_supply,
    stuck_power: ledger.held_by_stuck_ports(@ports),
    free: ledger.free_power(@ports, @target_supply),
    is_rationing: @rationing.is_on,
  }
}

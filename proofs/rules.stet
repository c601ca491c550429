// The rules that `Dock.poll` keeps, beyond those that hold of every Dock.
part of dockpower

// The supply only moves down toward the target, and no promise grows until it's there.
spec fn Dock.lowers_supply_safely(self, earlier: Dock) -> Bool {
  @target_supply <= @supply <= earlier.supply
    and @ports.size == earlier.ports.size
    and every at in 0..@ports.size {
      @supply == @target_supply or @ports[at].link.promised <= earlier.ports[at].link.promised
    }
}

// A device that has its floor is meant to keep at least that, even while power is rationed. One
// that takes its offers is meant to get it, unless a port that isn't being served holds power.
spec fn Dock.keeps_floors(self) -> Bool {
  every port in @ports {
    floor = port.floor().cost()
    if port.is_served() and port.has_floor() {
      port.target().cost() >= floor and port.aim(@rationing.is_on).cost() >= floor
    } else if port.is_served() and port.takes_its_offers() and @holds_nothing_back() {
      port.target().cost() >= floor
    }
  }
}

spec fn Dock.holds_nothing_back(self) -> Bool {
  every port in @ports { port.is_served() or port.link.held == 0 }
}

// Each budget is what the priorities leave, and a device that's backing off comes last for more.
spec fn Dock.follows_priority(self) -> Bool {
  every at in 0..@ports.size {
    planner.has_its_budget(@ports, at, @target_supply)
      and planner.has_only_unwanted_power(@ports, at, @target_supply)
  }
}

// No device is left waiting for power that's free, and none that takes its offers could have a
// better level on power that's in nobody's share.
spec fn Dock.wastes_no_power(self) -> Bool {
  unshared = planner.unshared(@ports, @target_supply)
  every port in @ports {
    not offering.is_neglected(port, @ports, @target_supply, @rationing.is_on)
      and if port.is_served() and port.takes_its_offers() {
        port.is_best_within(port.target(), port.target().cost() + unshared)
      }
  }
}

// No promise grows beyond its guarantee, and no device is left with more than that unless something
// is under way.
spec fn Dock.keeps_to_rations(self, earlier: Dock) -> Bool {
  offering.keep_to_guarantees(@ports, earlier.ports) and every port in @ports {
    if port.phase is :steady and port.contact is :answering { port.link.promised <= port.guarantee }
  }
}

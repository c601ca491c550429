// Decides when power has been wanted back for so long that it has to be rationed.
//
// A device can move every share by changing its list, and can time that so that each port's share
// is large just when it's ready for an offer. Then no power comes back. So if a floor or a lower
// figure is overdue, nobody is offered more than its guarantee, and the guarantees always fit.
import ./power { Milliwatts }
import ./state { PortState }
import ./timing { Timing }

pub type Rationing {
  pub readonly is_on: Bool = false,
  polled_at: Duration = 0s,

  // How long the supply has been above this figure. A later one is timed once this is reached, so
  // that a supply which follows a falling figure is never overdue.
  figure: Milliwatts,
  supply_delay: Duration = 0s,

  // For each port, how long its device has lacked the power to start, and then its floor.
  pub readonly floor_delays: List<Duration>,
}

pub fn Rationing.new(supply: Milliwatts, port_count: Size) -> Rationing {
  Rationing { figure: supply, floor_delays: List.filled(port_count, 0s) }
}

// Time enough for a port to finish one negotiation, and then give power back in another, even if
// each takes all the time that it may and ends in a cut.
fn patience(timing: Timing) -> Duration {
  (timing.request + timing.easing + timing.voltage_change + timing.discharge) * 2
}

// Adds the time since the last poll to each delay that it left, and sees whether any is overdue.
pub fn Rationing.update(
  edit self,
  ports: [PortState],
  supply: Milliwatts,
  target: Milliwatts,
  now: Duration,
  timing: Timing,
) {
  proved require @floor_delays.size == ports.size
  claim @floor_delays.size == ports.size

  // A negotiation takes several polls, so slow ones are no sign that a device is stalling.
  limit = patience(timing)
  elapsed = min(now - @polled_at, max(limit / 64, 1ms))
  counted = if is_up_to_a_fault(ports, target) { 0s } else { elapsed }
  @polled_at = now

  if supply == target or (supply <= @figure and @supply_delay <= limit) {
    @figure = target
    @supply_delay = 0s
  } else {
    @supply_delay += counted
  }

  @is_on = @supply_delay > limit
  for at, port in ports {
    edit delay = @floor_delays[at]
    if port.is_waiting_for_floor() {
      delay += counted
    } else if port.phase is not :starting | :asking {
      delay = 0s
    }

    if delay > limit { @is_on = true }
  }
}

// Whether stuck ports hold so much that there would be too little even with every device on its
// floor.
fn is_up_to_a_fault(ports: [PortState], target: Milliwatts) -> Bool {
  var left = target
  for port in ports {
    needed = if port.phase is :stuck {
      port.link.held
    } else if port.is_served() {
      port.plan.reserved
    } else {
      0
    }

    if needed > left { return true }
    left -= needed
  }

  false
}

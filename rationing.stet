// Decides when power has been wanted back for so long that it has to be rationed.
//
// A device can move every share by changing its list, and can time that so that each port's share
// is large just when it's ready for an offer. Then no power comes back. So if a floor or a lower
// figure is overdue, nobody is offered more than its guarantee, and the guarantees always fit.
import ./power { Milliwatts }
import ./state { PortState }
import ./timing { Timing }

pub type Rationing {
  pub readonly is_on: Bool = false,
  polled_at: Duration = 0s,

  // How long the supply has been above this figure. A later one is timed once this is reached, so
  // that a supply which follows a falling figure is never overdue.
  figure: Milliwatts,
  waited: Duration = 0s,
}

pub fn Rationing.new(supply: Milliwatts) -> Rationing { Rationing { figure: supply } }

// Time enough for a port to finish one negotiation, and then give power back in another, even if
// each takes all the time that it may and ends in a cut.
fn patience(timing: Timing) -> Duration {
  (timing.request + timing.easing + timing.voltage_change + timing.discharge) * 2
}

// Adds the time since the last poll to each wait that it left, and sees whether any is overdue.
pub fn Rationing.update(
  edit self,
  edit ports: [PortState],
  supply: Milliwatts,
  target: Milliwatts,
  now: Duration,
  timing: Timing,
) {
  claim every at in 0..ports.size { ports[at].has_only_waited((old ports)[at]) }

  // A negotiation takes several polls, so slow ones are no sign that a device is stalling.
  limit = patience(timing)
  elapsed = min(now - @polled_at, max(limit / 64, 1ms))
  counted = if is_up_to_a_fault(ports, target) { 0s } else { elapsed }
  @polled_at = now

  if supply == target or (supply <= @figure and @waited <= limit) {
    @figure = target
    @waited = 0s
  } else {
    @waited += counted
  }

  @is_on = @waited > limit
  for edit port in ports {
    if port.is_waiting_for_floor() {
      port.waited += counted
    } else if port.phase is not :starting | :asking {
      port.waited = 0s
    }

    if port.waited > limit { @is_on = true }
  }
}

// Whether stuck ports hold so much that there would be too little even with every device on its
// floor.
fn is_up_to_a_fault(ports: [PortState], target: Milliwatts) -> Bool {
  var left = target
  for port in ports {
    needed = if port.phase is :stuck {
      port.link.held
    } else if port.is_served() {
      port.reserved
    } else {
      0
    }

    if needed > left { return true }
    left -= needed
  }

  false
}

// The terms for the claims about deadlines on `PortState.service`.
part of state

// Whether the port is in the middle of a step, which has to end by a deadline.
spec fn PortState.is_timed(self) -> Bool {
  @phase is not :unknown | :stuck | :off | :queued | :steady
}

// A step is a command that's being repeated, or the wait that follows it.
spec fn PortState.is_on_same_step(self, earlier: PortState) -> Bool {
  @phase == earlier.phase
    and @is_acknowledged == earlier.is_acknowledged
    and @link.plug == earlier.link.plug
}

spec fn PortState.time_allowed(self, timing: Timing) -> Duration {
  if not @is_acknowledged {
    return if @phase is :offering(_) { timing.offer } else { timing.controller }
  }

  match @phase {
    :discharging => timing.discharge
    :starting | :changing(_) | :retreating(_) => timing.voltage_change
    :asking => timing.attachment
    :offering(_) => timing.request
    :accepting(_) => timing.easing
    else => 0s
  }
}

// What each part of a poll keeps to: a step's deadline stays put, and a new step gets its own time.
spec fn PortState.keeps_to_deadlines(
  self,
  earlier: PortState,
  now: Duration,
  timing: Timing,
) -> Bool {
  if not @is_timed() { return true }
  if @is_on_same_step(earlier) {
    @deadline == earlier.deadline
  } else {
    @deadline <= now + @time_allowed(timing)
  }
}

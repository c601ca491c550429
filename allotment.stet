// Works out each port's share of the supply.
//
// Shares say where the ports should end up, and are worked out afresh whenever a port changes. The
// floors are set aside first, and the rest goes to each priority in turn.
import ./power { Level, Milliwatts, starting_level, starting_power }
import ./state { PortState }

// What a port counts for before the rest is shared out, and what it takes of that rest.
spec fn set_aside(port: PortState) -> Int {
  if port.is_served() { port.reserved } else { port.link.held }
}

spec fn extra(port: PortState) -> Int {
  if port.is_served() { port.share.cost() - port.reserved } else { 0 }
}

spec fn beyond_floors(ports: [PortState], supply: Milliwatts) -> Int {
  max(supply - ports.sum(set_aside), 0)
}

// The power that's in nobody's share.
pub spec fn unshared(ports: [PortState], supply: Milliwatts) -> Int {
  max(
    supply - ports.sum(port => if port.is_served() { port.share.cost() } else { port.link.held }),
    0,
  )
}

// A device's budget is its share, and whatever its own and higher priorities leave of the rest.
pub spec fn has_its_budget(ports: [PortState], at: Int, supply: Milliwatts) -> Bool {
  if 0 <= at < ports.size and ports[at].is_served() {
    taken = ports.sum(port => if port.priority >= ports[at].priority { extra(port) } else { 0 })
    ports[at].budget == ports[at].share.cost() + beyond_floors(ports, supply) - taken
  }
}

// What's left of `power` after `used` is taken from it.
pub fn remainder(power: Milliwatts, used: Milliwatts) -> Milliwatts { power - min(used, power) }

// Gives each device its share. The ports are in order of priority.
pub fn allot(edit ports: [PortState], supply: Milliwatts) {
  claim every at in 0..ports.size { has_its_budget(ports, at, supply) }

  for edit port in ports { port.due = none }
  share_out(edit ports, supply)

  // A higher priority can have the guaranteed power that a device passes up, but that isn't known
  // until the device's own turn has shown what's due to it.
  if ports.any(port => port.is_served() and port.share.cost() < port.reserved) {
    share_out(edit ports, supply)
  }
}

fn share_out(edit ports: [PortState], supply: Milliwatts) {
  var spare = reserve_floors(edit ports, supply), start = 0
  for end in 1..=ports.size {
    if end < ports.size and ports[end].priority == ports[start].priority { continue }
    share_among(edit ports[start..end], edit spare)
    start = end
  }
}

// Sets aside each device's floor, and returns what's left. If ports that aren't being served hold
// so much that the floors don't all fit, those that the devices already have come first.
fn reserve_floors(edit ports: [PortState], supply: Milliwatts) -> Milliwatts {
  var spare = supply
  for edit port in ports {
    if port.is_served() {
      floor = port.floor_cost()
      port.reserved = if port.present_level().cost() >= floor { floor } else { starting_power }
      spare = remainder(spare, port.reserved)
    } else {
      spare = remainder(spare, port.link.held)
    }
  }

  for edit port in ports {
    if not port.is_served() { continue }
    available = port.reserved + spare
    budget = min(port.guarantee, available)
    floor = if budget == starting_power { starting_level } else { port.best_offer(budget) }
    port.is_curbed = port.due is not none and port.share_of(floor).cost() < floor.cost()
    port.share = if port.is_curbed { port.share_of(floor) } else { floor }
    port.reserved = port.share.cost()
    spare = available - port.reserved
  }

  spare
}

// Whether a device's share can still change.
fn is_open(port: PortState) -> Bool { port.is_served() and not port.is_curbed }

// Gives the devices of one priority their shares, and takes what's beyond their floors from
// `spare`. Whenever some of them wouldn't take theirs, the others share again.
fn share_among(edit peers: [PortState], edit spare: Milliwatts) {
  loop {
    if peers.size > 1 { raise_evenly(edit peers, edit spare) }
    for edit port in peers {
      if is_open(port) {
        move_to(edit port, port.best_offer(port.share.cost() + spare), edit spare)
      }
    }

    if not curb(edit peers, edit spare) { break }
  }

  for edit port in peers {
    if port.is_served() { port.budget = port.share.cost() + spare }
  }
}

// Takes back what the devices have passed up, and returns whether there was any.
fn curb(edit peers: [PortState], edit spare: Milliwatts) -> Bool {
  var is_any_curbed = false
  for edit port in peers {
    if not is_open(port) { continue }
    if port.due is none { port.due = port.share }
    share = port.share_of(port.share)
    if share == port.share { continue }
    move_to(edit port, share, edit spare)
    port.is_curbed = true
    is_any_curbed = true
  }

  is_any_curbed
}

// Raises the shares from the floors as if the device with the least power, or the lower port in a
// tie, kept moving up to its next level, until no more than one of them can.
//
// There may be millions of those moves, but they come in order of the power that they start from.
// So each round searches for the line up to which all are covered, and makes those at once. The
// moves from just above it aren't all covered, so each round stops a device for good.
fn raise_evenly(edit peers: [PortState], edit spare: Milliwatts) {
  for edit port in peers {
    if is_open(port) {
      move_to(edit port, port.best_offer(port.reserved), edit spare)
    }
  }

  for _ in 0..peers.size {
    var rising = 0, lowest = u32.max_value(), highest: Milliwatts = 0
    for edit port in peers {
      port.is_rising = is_open(port) and next_move(port, spare) is not none
      if not port.is_rising { continue }
      rising += 1
      lowest = min(lowest, port.share.milliwatts())
      highest = max(highest, port.share.cost())
    }

    if rising <= 1 { return }
    line = highest_line(peers, spare, lowest, highest + spare)
    for edit port in peers {
      if port.is_rising { move_to(edit port, level_at(port, line), edit spare) }
    }

    for edit port in peers {
      if port.is_rising
          and port.share.milliwatts() == line
          and next_move(port, spare) is some(level) {
        move_to(edit port, level, edit spare)
      }
    }
  }
}

// The level just above the port's share, if `spare` covers the move to it.
fn next_move(port: PortState, spare: Milliwatts) -> Level? {
  port.next_above(port.share.milliwatts(), port.share.cost() + spare)
}

fn move_to(edit port: PortState, level: Level, edit spare: Milliwatts) {
  spare = spare + port.share.cost() - level.cost()
  port.share = level
}

// Where a device would be once it had made every move from less power than `line`.
fn level_at(port: PortState, line: Milliwatts) -> Level {
  if port.share.milliwatts() >= line { return port.share }
  port.next_above(line - 1, u32.max_value()) else port.best_offer(line)
}

// The highest line from `lowest` to `limit` that `spare` would bring all the rising devices to.
fn highest_line(
  peers: [PortState],
  spare: Milliwatts,
  lowest: Milliwatts,
  limit: Milliwatts,
) -> Milliwatts {
  if covers_line(peers, spare, limit) { return limit }
  var covered = lowest, too_high = limit
  while covered + 1 < too_high {
    line = covered + (too_high - covered) / 2
    if covers_line(peers, spare, line) { covered = line } else { too_high = line }
  }

  covered
}

fn covers_line(peers: [PortState], spare: Milliwatts, line: Milliwatts) -> Bool {
  var needed = 0
  for port in peers {
    if port.is_rising {
      needed += Int(level_at(port, line).cost()) - port.share.cost()
    }

    if needed > spare { return false }
  }

  true
}

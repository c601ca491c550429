// Shares power evenly among the devices of one priority.
part of planner

// Raises the shares from the floors as if the device with the least power, or the lower port in a
// tie, kept moving up to its next level, until no more than one of them can.
//
// There may be millions of those moves, but they come in order of the power that they start from.
// So each round searches for the line up to which all are covered, and makes those at once. The
// moves from just above it aren't all covered, so each round stops a device for good.
fn raise_evenly(edit peers: [PortState], edit spare: Milliwatts) {
  proved require can_trade(peers, spare)
  claim have_traded(peers, spare, old peers, old spare)

  for at in 0..peers.size {
    if is_open(peers[at]) {
      move_to(edit peers, at, peers[at].best_offer(peers[at].plan.reserved), edit spare)
    }
  }

  for _ in 0..peers.size {
    invariant have_traded(peers, spare, old peers, old spare)

    (lowest, highest) = mark_rising(edit peers, spare) else return
    line = highest_line(peers, spare, lowest, highest + spare)
    raise_to(edit peers, line, edit spare)
    for at in 0..peers.size {
      invariant have_traded(peers, spare, old peers, old spare)

      if not is_open(peers[at]) or peers[at].plan.share.milliwatts() != line { continue }
      if next_move(peers[at], spare) is some(level) { move_to(edit peers, at, level, edit spare) }
    }
  }
}

// Marks the devices whose next move `spare` covers. Returns the least and the most power that they
// have, or none if there aren't two of them.
fn mark_rising(edit peers: [PortState], spare: Milliwatts) -> (Milliwatts, Milliwatts)? {
  proved require can_trade(peers, spare)
  claim have_traded(peers, spare, old peers, spare)
  claim if result is some((lowest, highest)) {
    highest + spare <= u32.max_value() and every port in peers {
      if port.plan.is_rising { is_open(port) and lowest <= port.plan.share.milliwatts() }
    }
  }

  var rising = 0, lowest = u32.max_value(), highest: Milliwatts = 0
  for at in 0..peers.size {
    invariant have_traded(peers, spare, old peers, spare)
    invariant rising <= at and highest + spare <= u32.max_value()
    invariant every i in 0..at {
      if peers[i].plan.is_rising {
        is_open(peers[i]) and lowest <= peers[i].plan.share.milliwatts()
      }
    }

    proof fits(peers, at, spare)
    edit port = peers[at]
    port.plan.is_rising = is_open(port) and next_move(port, spare) is not none
    if not port.plan.is_rising { continue }
    rising += 1
    lowest = min(lowest, port.plan.share.milliwatts())
    highest = max(highest, port.plan.share.cost())
  }

  if rising > 1 { (lowest, highest) } else { none }
}

// The level just above the port's share, if `spare` covers the move to it.
fn next_move(port: PortState, spare: Milliwatts) -> Level? {
  port.next_above(port.plan.share.milliwatts(), port.plan.share.cost() + spare)
}

// Where a device would be once it had made every move from less power than `line`.
fn level_at(port: PortState, line: Milliwatts) -> Level {
  claim if port.is_offerable(port.plan.share) {
    port.is_offerable(result) and result.cost() >= port.plan.share.cost()
  }

  if port.plan.share.milliwatts() >= line { return port.plan.share }
  port.next_above(line - 1, u32.max_value()) else port.best_offer(line)
}

fn cost_of_line(port: PortState, line: Milliwatts) -> Int {
  if port.plan.is_rising { Int(level_at(port, line).cost()) - port.plan.share.cost() } else { 0 }
}

// The highest line from `lowest` to `limit` that `spare` would bring all the rising devices to.
fn highest_line(
  peers: [PortState],
  spare: Milliwatts,
  lowest: Milliwatts,
  limit: Milliwatts,
) -> Milliwatts {
  proved require every port in peers { cost_of_line(port, lowest) == 0 }
  proved require every port in peers {
    if port.plan.is_rising { port.is_offerable(port.plan.share) }
  }

  claim peers.sum(port => cost_of_line(port, result)) <= spare

  if covers_line(peers, spare, limit) { return limit }
  var covered = lowest, too_high = limit
  while Int(too_high) - covered > 1 {
    line = covered + (too_high - covered) / 2
    if covers_line(peers, spare, line) { covered = line } else { too_high = line }
  }

  covered
}

fn covers_line(peers: [PortState], spare: Milliwatts, line: Milliwatts) -> Bool {
  proved require every port in peers {
    if port.plan.is_rising { port.is_offerable(port.plan.share) }
  }

  claim if result { peers.sum(port => cost_of_line(port, line)) <= spare }

  var needed = 0
  for at, port in peers {
    invariant 0 <= needed <= spare and needed == peers[..at].sum(each => cost_of_line(each, line))

    needed += cost_of_line(port, line)
    if needed > spare { return false }
  }

  true
}

fn raise_to(edit peers: [PortState], line: Milliwatts, edit spare: Milliwatts) {
  proved require can_trade(peers, spare) and peers.sum(port => cost_of_line(port, line)) <= spare
  proved require every port in peers {
    if port.plan.is_rising { is_open(port) }
  }

  claim have_traded(peers, spare, old peers, old spare)

  for at in 0..peers.size {
    invariant have_traded(peers, spare, old peers, old spare)
    invariant every i in at..peers.size { identical(peers[i], (old peers)[i]) }
    invariant (old peers)[at..].sum(port => cost_of_line(port, line)) <= spare

    prove (old peers)[at + 1..].sum(port => cost_of_line(port, line)) >= 0
    if peers[at].plan.is_rising {
      move_to(edit peers, at, level_at(peers[at], line), edit spare)
    }
  }
}

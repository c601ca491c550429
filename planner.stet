// Works out each port's share of the supply. It sends nothing: offering.stet acts on the plan.
//
// Shares say where the ports should end up, and are worked out afresh whenever a port or the
// supply changes. The floors are set aside first, and the rest goes to each priority in turn.
part even_shares, proofs/budgets

import ./ledger { remainder }
import ./power { Level, Milliwatts, starting_level, starting_power }
import ./state { Plan, PortState }

pub spec fn total_guaranteed(ports: [PortState]) -> Int { ports.sum(port => port.guarantee) }

pub spec fn is_in_order(ports: [PortState]) -> Bool {
  every later in 0..ports.size {
    every earlier in 0..later { ports[earlier].priority >= ports[later].priority }
  }
}

// Each port counts for its share or its floor if it's being served, and else for what it holds.
spec fn in_share(port: PortState) -> Int {
  if port.is_served() { port.plan.share.cost() } else { 0 }
}

spec fn in_floor(port: PortState) -> Int {
  if port.is_served() { port.plan.reserved } else { 0 }
}

spec fn withheld(port: PortState) -> Int {
  if port.is_served() { 0 } else { port.link.held }
}

// The power that's shared out. However much is withheld, every device counts for 2.5 W, and for a
// floor that it has.
spec fn available(ports: [PortState], supply: Milliwatts) -> Int {
  max(supply - ports.sum(withheld), ports.sum(in_floor))
}

// The shares of this priority and higher ones, and the floors of the rest.
spec fn taken(ports: [PortState], priority: Int) -> Int {
  ports.sum(port => if port.priority >= priority { in_share(port) } else { in_floor(port) })
}

// A device's budget is its share, and whatever else isn't taken.
pub spec fn has_its_budget(ports: [PortState], at: Int, supply: Milliwatts) -> Bool {
  if 0 <= at < ports.size and ports[at].is_served() {
    ports[at].plan.budget - ports[at].plan.share.cost()
      == available(ports, supply) - taken(ports, ports[at].priority)
  }
}

// Unless power is withheld, the whole floor of each device that hasn't passed it up is set aside.
pub spec fn has_its_floor(ports: [PortState], at: Int) -> Bool {
  if 0 <= at < ports.size and is_open(ports[at]) and every port in ports { withheld(port) == 0 } {
    ports[at].plan.reserved == ports[at].floor().cost()
  }
}

// The power that's in nobody's share.
pub spec fn unshared(ports: [PortState], supply: Milliwatts) -> Int {
  max(supply - ports.sum(port => in_share(port) + withheld(port)), 0)
}

// What's true of the shares between polls.
pub spec fn is_allotted(ports: [PortState], supply: Milliwatts) -> Bool {
  is_shared_out(ports, supply) and every port in ports { in_floor(port) <= in_share(port) }
}

spec fn is_shared_out(ports: [PortState], supply: Milliwatts) -> Bool {
  every at in 0..ports.size {
    has_its_budget(ports, at, supply)
      and has_its_floor(ports, at)
      and if ports[at].is_served() { ports[at].has_fair_share() }
  }
}

// What a device that's backing off takes of the power that's in nobody's share.
spec fn beyond_share(port: PortState) -> Int {
  if port.is_served() and port.is_backing_off() {
    port.target().cost() - port.plan.share.cost()
  } else {
    0
  }
}

// A device that's backing off can add to its share only what's left once every port has its own,
// and those before it that are backing off have added to theirs.
pub spec fn has_only_unwanted_power(ports: [PortState], at: Int, supply: Milliwatts) -> Bool {
  if 0 <= at < ports.size and ports[at].is_served() and ports[at].is_backing_off() {
    ports[at].plan.unwanted == unshared(ports, supply) - ports[..at].sum(beyond_share)
  }
}

// Whether every port's target is up to date.
pub spec fn is_planned(ports: [PortState], supply: Milliwatts) -> Bool {
  is_allotted(ports, supply)
    and every at in 0..ports.size { has_only_unwanted_power(ports, at, supply) }
}

// Works out the shares, and what's then left for each device that's backing off.
pub fn plan(edit ports: [PortState], supply: Milliwatts) {
  proved require can_be_allotted(ports, supply) and every port in ports { port.is_valid() }
  claim every at in 0..ports.size { ports[at].is_replanned((old ports)[at]) }
  claim is_planned(ports, supply)

  allot(edit ports, supply)
  spec allotted = ports

  var spare = supply  // what's in nobody's share
  for at, port in ports {
    invariant spare == unshared(ports[..at], supply)

    spare = remainder(spare, if port.is_served() { port.plan.share.cost() } else { port.link.held })
  }

  for at in 0..ports.size {
    invariant spare == unshared(ports, supply) - ports[..at].sum(beyond_share)
    invariant every i in 0..ports.size {
      is_allotted_alike(ports[i], allotted[i]) and ports[i].is_replanned((old ports)[i])
    }

    invariant every i in 0..at { has_only_unwanted_power(ports, i, supply) }

    edit port = ports[at]
    if not port.is_served() or not port.is_backing_off() { continue }
    port.plan.unwanted = spare
    prove port.is_valid() and port.has_fair_share()
    spare -= port.target().cost() - port.plan.share.cost()
  }

  proof stays_allotted(ports, allotted, supply)
}

// One round of working out all the shares.
type Pass =
  // The floors are set aside as if nothing had been passed up, and what each device then gets from
  // its priority's first split is recorded as due to it.
  | find_due

  // What's due stays as it is, so the floors can leave out what has been passed up.
  | keep_due

// Gives each device its share. The ports are in order of priority.
fn allot(edit ports: [PortState], supply: Milliwatts) {
  proved require can_be_allotted(ports, supply)
  claim are_reallotted(ports, old ports) and is_allotted(ports, supply)

  share_out(edit ports, supply, :find_due)

  // A higher priority can have the guaranteed power that a device passes up, but that isn't known
  // until the device's own turn has shown what's due to it. Most plans don't need this second pass.
  if ports.any(has_too_much_reserved) { share_out(edit ports, supply, :keep_due) }
}

// Whether power was set aside for a device that has passed it up, or for a floor that it has lost.
fn has_too_much_reserved(port: PortState) -> Bool {
  port.is_served()
    and (port.plan.share.cost() < port.plan.reserved or port.has_lost(port.plan.reserved))
}

// Sets the floors aside, and gives the rest to each priority in turn.
fn share_out(edit ports: [PortState], supply: Milliwatts, pass: Pass) {
  proved require can_be_allotted(ports, supply)
  claim are_reallotted(ports, old ports) and is_shared_out(ports, supply)
  claim if pass is :keep_due {
    every port in ports { keeps_reserve(port) }
  }

  var spare = reserve_floors(edit ports, supply, pass), start = 0
  spec floors = ports
  spec rest = spare
  for at in 0..ports.size {
    invariant 0 <= start <= at and if at == ports.size { start == at }
    invariant have_moved_shares(ports, spare, floors, rest)

    // This is why no third pass is needed: no share now falls below what was reserved for it.
    invariant if pass is :keep_due { keep_reserves(ports, floors) }
    invariant every i in start..ports.size {
      ports[i].plan.share == floors[i].plan.share
        and if i <= at { ports[i].priority == ports[start].priority }
    }

    invariant every i in 0..start {
      (if start < ports.size { ports[i].priority > ports[start].priority })
        and if ports[i].is_served() {
          ports[i].has_fair_share()
            and ports[i].plan.budget - ports[i].plan.share.cost()
              == available(floors, supply) - taken(ports, ports[i].priority)
        }
    }

    end = at + 1
    if end < ports.size and ports[end].priority == ports[at].priority { continue }
    spec before = ports
    share_among(edit ports[start..end], edit spare, pass)
    prove ports.sum(in_share) + spare == available(floors, supply)
    prove every i in 0..start {
      taken(ports, ports[i].priority) == taken(before, ports[i].priority)
    } by {
      takes_the_same(ports, before, ports[i].priority)
    }

    proof takes_every_share(ports, ports[at].priority)
    start = end
  }

  proof has_the_same_available(ports, floors, supply)
}

// Sets aside each device's floor, and returns what's left. If ports that aren't being served hold
// so much that the floors don't all fit, those that the devices already have come first.
fn reserve_floors(edit ports: [PortState], supply: Milliwatts, pass: Pass) -> Milliwatts {
  proved require can_be_allotted(ports, supply)
  claim are_reallotted(ports, old ports)
  claim result + ports.sum(in_share) == available(ports, supply) <= supply
  claim every at in 0..ports.size {
    is_sound(ports[at]) and has_its_floor(ports, at) and in_share(ports[at]) == in_floor(ports[at])
  }

  claim if pass is :keep_due {
    every port in ports { keeps_reserve(port) }
  }

  var spare = supply
  for at in 0..ports.size {
    invariant are_reallotted(ports, old ports)
    invariant spare == max(supply - ports[..at].sum(withheld) - ports[..at].sum(in_floor), 0)
    invariant every i in 0..at {
      if ports[i].is_served() { has_first_claim(ports[i], pass) }
    }

    edit port = ports[at]
    if port.is_served() {
      // What's due mustn't turn on how a device answers, or each answer could earn another offer.
      // So while that's being found, a floor counts as the device's if it has ever had it.
      floor = port.floor_cost()
      is_first =
        port.present_level().cost() >= floor or (pass is :find_due and port.has_lost(floor))
      port.plan.reserved = if is_first { floor } else { starting_power }
      spare = remainder(spare, port.plan.reserved)
    } else {
      spare = remainder(spare, port.link.held)
    }
  }

  for at in 0..ports.size {
    invariant are_reallotted(ports, old ports)
    invariant spare + ports.sum(in_floor) == available(ports, supply)
    invariant every i in at..ports.size {
      if ports[i].is_served() { has_first_claim(ports[i], pass) }
    }

    invariant every i in 0..at {
      is_sound(ports[i]) and has_its_floor(ports, i) and in_share(ports[i]) == in_floor(ports[i])
    }

    invariant if pass is :keep_due {
      every i in 0..at { keeps_reserve(ports[i]) }
    }

    proof leaves_room(ports, at, supply)
    edit port = ports[at]
    if not port.is_served() { continue }
    within_reach = port.plan.reserved + spare
    reserve_floor(edit port, min(port.guarantee, within_reach), pass)
    spare = within_reach - port.plan.reserved
  }

  spare
}

// Starts a device's share at as much of its floor as fits the budget, and sets that aside.
fn reserve_floor(edit port: PortState, budget: Milliwatts, pass: Pass) {
  proved require port.has_kept_its_level() and has_first_claim(port, pass)
  proved require port.is_served() and port.plan.reserved <= budget <= port.guarantee
  claim is_reallotted(port, old port) and is_sound(port)
  claim port.plan.reserved == port.plan.share.cost() <= budget
  claim if is_open(port) and budget == port.guarantee { port.plan.reserved == port.floor().cost() }
  claim if pass is :keep_due { keeps_reserve(port) }

  floor = if budget == starting_power { starting_level } else { port.best_offer(budget) }
  port.plan.is_curbed = pass is :keep_due and port.share_of(floor).cost() < floor.cost()
  port.plan.share = if port.plan.is_curbed { port.share_of(floor) } else { floor }
  port.plan.reserved = port.plan.share.cost()
}

// Whether a device's share can still change.
fn is_open(port: PortState) -> Bool { port.is_served() and not port.plan.is_curbed }

// Gives the devices of one priority their shares, and takes what's beyond their floors from
// `spare`. Whenever some of them wouldn't take theirs, the others share again.
fn share_among(edit peers: [PortState], edit spare: Milliwatts, pass: Pass) {
  proved require can_trade(peers, spare)
  claim terminates
  claim have_moved_shares(peers, spare, old peers, old spare)
  claim if pass is :keep_due { keep_reserves(peers, old peers) }
  claim every port in peers {
    if port.is_served() {
      port.has_fair_share() and port.plan.budget == port.plan.share.cost() + spare
    }
  }

  split(edit peers, edit spare)
  if pass is :find_due { record_due(edit peers) }
  loop {
    invariant have_moved_shares(peers, spare, old peers, old spare)
    invariant if pass is :keep_due { keep_reserves(peers, old peers) }
    invariant have_their_best(peers, spare)
    decreases peers.count(is_open)

    if not curb(edit peers, edit spare) { break }
    split(edit peers, edit spare)
  }

  // Without this, the proof that the budgets don't overflow only just passes.
  prove every at in 0..peers.size { spare + in_share(peers[at]) <= u32.max_value() } by {
    fits(peers, at, spare)
  }

  for edit port in peers {
    if port.is_served() { port.plan.budget = port.plan.share.cost() + spare }
  }
}

// Shares `spare` evenly among the devices that haven't been curbed.
fn split(edit peers: [PortState], edit spare: Milliwatts) {
  proved require can_trade(peers, spare)
  claim have_traded(peers, spare, old peers, old spare) and have_their_best(peers, spare)
  claim peers.count(is_open) <= (old peers).count(is_open)

  if peers.size > 1 { raise_evenly(edit peers, edit spare) }
  top_up(edit peers, edit spare)
}

fn record_due(edit peers: [PortState]) {
  claim every at in 0..peers.size { has_recorded_due(peers[at], (old peers)[at]) }

  for edit port in peers {
    if is_open(port) { port.plan.due = port.plan.share }
  }
}

// Gives each device its best level on what's spare. By now, one at most can still move up.
fn top_up(edit peers: [PortState], edit spare: Milliwatts) {
  proved require can_trade(peers, spare)
  claim have_traded(peers, spare, old peers, old spare)
  claim every at in 0..peers.size { peers[at].plan.is_curbed == (old peers)[at].plan.is_curbed }
  claim have_their_best(peers, spare)

  for at in 0..peers.size {
    invariant have_traded(peers, spare, old peers, old spare)
    invariant have_their_best(peers[..at], spare)

    if not is_open(peers[at]) { continue }
    proof fits(peers, at, spare)
    move_to(edit peers, at, peers[at].best_offer(peers[at].plan.share.cost() + spare), edit spare)
  }
}

// Takes back what the devices have passed up, and returns whether there was any.
fn curb(edit peers: [PortState], edit spare: Milliwatts) -> Bool {
  proved require can_trade(peers, spare)
  claim have_traded(peers, spare, old peers, old spare)
  claim if result {
    peers.count(is_open) < (old peers).count(is_open)
  } else {
    spare == old spare and are_content(peers, old peers)
  }

  var is_any_curbed = false
  for at in 0..peers.size {
    invariant have_traded(peers, spare, old peers, old spare)
    invariant peers.count(is_open) <= (old peers).count(is_open)
    invariant every i in at..peers.size { identical(peers[i], (old peers)[i]) }
    invariant if is_any_curbed {
      peers.count(is_open) < (old peers).count(is_open)
    } else {
      spare == old spare and are_content(peers[..at], (old peers)[..at])
    }

    proof fits(peers, at, spare)
    edit port = peers[at]
    if not is_open(port) { continue }
    share = port.share_of(port.plan.share)
    if share == port.plan.share { continue }
    spare += port.plan.share.cost() - share.cost()
    port.plan.share = share
    port.plan.is_curbed = true
    is_any_curbed = true
  }

  is_any_curbed
}

// Changes one device's share, and takes the difference from `spare`.
fn move_to(edit peers: [PortState], at: Size, level: Level, edit spare: Milliwatts) {
  proved require can_trade(peers, spare) and at < peers.size and is_open(peers[at])
  proved require peers[at].is_offerable(level)
  proved require peers[at].plan.reserved <= level.cost() <= peers[at].plan.share.cost() + spare
  claim have_traded(peers, spare, old peers, old spare)
  claim spare + level.cost() == old spare + (old peers)[at].plan.share.cost()
  claim peers[at].plan.share == level and is_open(peers[at])
  claim every i in 0..peers.size { i == at or identical(peers[i], (old peers)[i]) }

  spare = spare + peers[at].plan.share.cost() - level.cost()
  peers[at].plan.share = level
}

// Backing off: when it starts and ends, and what a device may have meanwhile.
import random
import ../power { Currents, Levels, starting_level }
import ../simulator { Device, Manner }
import ./desk { Desk, laptop, level, offers_to, phone, port }
import ./draws { pick, some_levels }
import ./model

// A 100 W dock on which a laptop had all the power, on port 1. Port 0 has the higher priority, and
// has just been given a laptop too.
fn desk_with_newcomer(manner: Manner) -> Desk {
  var desk = Desk.busy([2, 1], laptop_on: 1)
  desk.board.plug(0, Device { ..laptop, manner })
  desk
}

// Has port 0 list its levels every 400 ms, and returns the times when port 1 went down to 2.5 W.
fn step_downs(edit desk: Desk, time: Duration) -> List<Duration> {
  var times = List<Duration>()
  for poll in 0..time / 5ms {
    if poll % 80 == 79 { desk.board.say(0, :levels(laptop.levels)) }
    was_down = desk.board.contract(1) == starting_level
    desk.run(5ms)
    if not was_down and desk.board.contract(1) == starting_level { times.push(desk.board.now) }
  }

  times
}

test "a device that ignores offers disturbs its neighbor less and less, however often it lists" {
  var desk = desk_with_newcomer(:indecisive)

  // Each round is a back-off, and under a second for the step down and for the offer to lapse.
  var times = List<Duration>()
  for _ in 0..10 {
    times += step_downs(edit desk, 60s)
    expect desk.board.contract(1) == level(:v20, 4875)
  }

  expect times.count(time => time < 61s) == 3 and times.size == 7
  expect List.filled_by(6, at => (times[at + 1] - times[at]).seconds())
    == [10, 20, 40, 80, 160, 160]
  expect desk.status(0).reasons == [:shared_supply(97_500), :no_request]

  desk.board.change_manner(0, :cooperative)
  _ = step_downs(edit desk, 3m)
  expect desk.board.contract(0) == level(:v20, 4875)
}

test "a device that's backing off is offered what nobody wants as soon as it lists its levels" {
  var desk = Desk.new(100_000, [0])
  desk.board.plug(0, Device { ..laptop, manner: :indecisive })
  desk.run(60s)

  // At some of these moments, an offer that it has ignored is still open.
  desk.run(each(0..20) * 250ms)
  desk.board.change_manner(0, :cooperative)
  desk.board.change_levels(0, laptop.levels)
  desk.run(1s)
  expect desk.board.contract(0) == level(:v20, 5000)
}

test "a device that took part of an offer keeps that while it backs off, and its status says why" {
  var desk = desk_with_newcomer(:modest)
  desk.run(1s)
  desk.board.change_manner(0, :cooperative)
  expect step_downs(edit desk, 9s) == []
  expect desk.board.contract(0) == level(:v20, 2438) and desk.board.contract(1) == level(:v20, 2562)
  expect desk.status(0).reasons == [:shared_supply(97_500), :took_less]

  desk.run(1s)
  expect desk.board.contract(0) == level(:v20, 4875)
}

test "a device that's backing off gives way to a higher priority" {
  var desk = Desk.new(60_000, [1, 2])
  desk.board.plug(0, Device { ..laptop, manner: :modest })
  desk.run(1s)
  desk.board.change_manner(0, :cooperative)
  desk.board.plug(1, laptop)
  desk.run(1s)
  expect desk.board.contract(0) == starting_level and desk.board.contract(1) == level(:v20, 2875)
}

test "a device that's backing off isn't left on a voltage that it has dropped" {
  var desk = desk_with_newcomer(:modest)
  desk.run(1s)
  desk.board.change_manner(0, :cooperative)
  desk.board.change_levels(0, Levels { v12: Currents { max: 5000 } })
  desk.run(1s)
  expect desk.board.contract(0) == level(:v12, 4063) and desk.board.contract(1) == level(:v20, 2562)
}

test "taking an offer in full ends the back-off and the doubling, and so does a change of plug" {
  var desk = desk_with_newcomer(:indecisive)
  expect step_downs(edit desk, 35s).size == 3

  desk.board.change_manner(0, :cooperative)
  if each(false, true) {
    desk.board.plug(0, laptop)
  } else {
    // This leaves port 0 an offer of 73 W, and it's owed more once it has taken that.
    desk.board.change_levels(1, phone.levels)
    _ = step_downs(edit desk, 1s)
  }

  desk.run(1s)
  expect desk.board.contract(0) == level(:v20, 4875)

  desk.board.change_levels(0, Levels {})
  desk.board.change_levels(1, laptop.levels)
  desk.run(1s)
  desk.board.change_manner(0, :indecisive)
  expect step_downs(edit desk, 12s).size == 2
}

test "a cut doesn't end the back-off" {
  var desk = desk_with_newcomer(:indecisive)
  desk.run(2s)
  desk.cut_off(0)
  expect step_downs(edit desk, 8s) == []
}

test "a back-off doesn't end during an offer, which would step the neighbor down for nothing" {
  var desk = Desk.new(100_000, [2, 1])
  levels = Levels { ..laptop.levels, v5: Currents { max: 3000 } }
  desk.board.plug(0, Device { levels, manner: :indecisive })
  desk.board.plug(1, Device { levels: Levels { v20: Currents { max: 4500 } } })
  while not desk.status(0).reasons.has(:no_request) { desk.run(5ms) }
  desk.run(9800ms)
  desk.board.say(0, :levels(levels))
  for _ in 0..200 {
    desk.run(5ms)
    expect desk.board.contract(1) == level(:v20, 4500)
  }

  expect desk.board.offer(0)?.level == level(:v5, 2000)
}

test "a guarantee doesn't shorten a back-off, and is taken back when that's over" {
  var desk = Desk.of(100_000, [port(1, 0), port(0, 45_000)])
  desk.board.plug(0, laptop)
  desk.board.plug(1, Device { ..laptop, manner: :indecisive })
  desk.settle(1s)
  desk.board.change_manner(1, :cooperative)
  desk.board.change_levels(1, laptop.levels)
  desk.settle(9500ms)
  expect desk.powers() == [97_500, 2500] and offers_to(1) == [45_000]
  desk.settle(1s)
  expect desk.powers() == [55_000, 45_000]
}

test "devices that are backing off get what nobody wants by priority, and then by port number" {
  (priorities, first) = each(([0, 0], 0), ([0, 1], 1))
  second = 1 - first
  var desk = Desk.new(65_000, priorities)
  desk.plug_all([Device { ..laptop, manner: :indecisive }; 2])
  expect desk.powers() == [2500, 2500]
  for number in 0..2 { expect desk.status(number).reasons.has(:no_request) }

  earlier_offers = offers_to(second)
  for number in 0..2 { desk.board.change_manner(number, :cooperative) }
  desk.set_supply(100_000)
  desk.settle(1s)
  expect desk.powers()[first] == 97_500 and offers_to(second) == earlier_offers
  desk.settle(15s)
  expect desk.powers() == if first == 0 { [50_000, 50_000] } else { [2500, 97_500] }
}

// A port that has negotiated nothing is on the starting level.
fn power_on(desk: Desk, number: Size) -> Int {
  max(desk.board.contract(number)?.milliwatts() else 0, 2500)
}

test "whatever a device lists and passes up, it takes from its neighbor only between back-offs" (
  seed: u32,
) {
  var rng = random.new(seed)
  supply = pick(edit rng, [u32(30_000), 65_000, 100_000])
  var desk = Desk.new(supply, [2, 1])
  neighbor = Device { levels: some_levels(edit rng) }
  desk.board.plug(1, neighbor)
  levels = some_levels(edit rng)
  desk.board.plug(0, Device {
    levels,
    manner: pick(edit rng, [Manner.indecisive, :greedy, :modest]),
  })

  chance_of_list = pick(edit rng, [0.0, 0.005, 0.05, 0.3])

  // Port 0 never takes an offer in full, so each offer of more starts a back-off.
  var back_off = 10s, back_off_ends = 0s, last_change = 0s
  for _ in 0..4000 {
    before = (power_on(desk, 0), power_on(desk, 1))
    old_offer = desk.board.offer(0)
    if rng.chance(chance_of_list) { desk.board.say(0, :levels(levels)) }
    desk.run(20ms, period: 20ms)
    now = desk.board.now
    if before != (power_on(desk, 0), power_on(desk, 1)) { last_change = now }
    if power_on(desk, 1) < before.1 { expect now >= back_off_ends }

    // The neighbor soon has all that it can use of what port 0 hasn't taken.
    if now == last_change + 2s {
      best = model.best_level(neighbor, port(0, 0), supply - before.0)
      expect desk.board.output(1) == best
    }

    if desk.board.offer(0) is some(offer)
        and offer != old_offer
        and offer.level.milliwatts() > before.0 {
      back_off_ends = now + back_off
      back_off = min(back_off * 2, 160s)
    }
  }
}

// Devices that keep changing their lists while power is wanted back.
import random
import ../power { Currents, Levels }
import ../simulator { Device }
import ./desk { Desk, lamp, laptop, offers_to, phone, port }
import ./model

fn up_to(milliamps: Int) -> Levels { Levels { v20: Currents { max: u16(milliamps) } } }

// Polls once, in which nobody may be cut off. Before that, port 0 lists `high` on one poll in nine,
// and `low` two polls later, so that each laptop is offered its share just when that's large.
fn seesaw(edit desk: Desk, poll: Int, high: Int, low: Int) {
  if poll % 9 == 0 { desk.board.change_levels(0, up_to(high)) }
  if poll % 9 == 2 { desk.board.change_levels(0, up_to(low)) }
  desk.settle(5ms)
}

fn with_two_laptops(take desk: Desk) -> Desk {
  desk.plug_all([laptop, laptop])
  expect desk.powers()[..2] == [100_000, 100_000]
  desk
}

test "a device that keeps changing its list can't keep a guaranteed port off" {
  [first, second, third] = each([1, 0, 2], [2, 1, 0])
  ports = [port(first, 0), port(second, 0), port(third, 45_000)]
  var desk = with_two_laptops(Desk.of(200_000, ports))
  for poll in 0..12_200 {
    if poll == 200 { desk.board.plug(2, laptop) }
    seesaw(edit desk, poll, 4999 - poll / 9 % 2, 4876 + poll / 9 % 2)
    if poll >= 2199 { expect (desk.status(2).level?.milliwatts() else 0) >= 45_000 }
  }

  // Once the lists stop, every device has its whole share again.
  desk.board.change_levels(0, laptop.levels)
  desk.settle()
  expected = model.settled_outputs(200_000, ports, [laptop, laptop, laptop])
  expect List.filled_by(3, number => desk.board.output(number)) == expected
}

test "a device that keeps changing its list can't hold the supply above a lower figure" {
  var desk = with_two_laptops(Desk.new(200_000, [1, 0]))
  for poll in 0..2002 {
    if poll == 2 { desk.set_supply(120_000) }
    seesaw(edit desk, poll, 4999 - poll / 9, 1001 + poll / 9)
  }

  expect desk.dock.supply == 120_000
}

test "whatever rhythm a device lists in, a floor and a lower figure are reached within 10 s" (
  seed: u32,
) {
  set_time_limit(120s)
  var rng = random.new(seed)
  priorities = [1 + rng.below(2), rng.below(2), rng.below(4)]
  ports = priorities.map(priority => port(priority, [u32(0), 15_000, 45_000][rng.below(3)]))
  var desk = with_two_laptops(Desk.of(200_000, ports))
  figure = [u32(200_000), 135_000, 135_000, 150_000][rng.below(4)]
  newcomer = [laptop, phone][rng.below(2)]
  devices = [laptop, laptop, newcomer]
  floors = List.filled_by(3, number => model.floor_of(devices[number], ports[number]).milliwatts())

  // A change of current alone takes nine polls, so most of these rhythms keep step with the offers.
  period = [9, 9, 9, 18, 2 + rng.below(30)][rng.below(5)]
  drop_at = 1 + rng.below(period - 1)
  low = [2250, 2250 + rng.below(2700)][rng.below(2)]
  plugs_at = rng.below(600)
  lowers_at = [rng.below(600), 2 + period * rng.below(20)][rng.below(2)]
  has_newcomer = figure == 200_000 or rng.chance(0.3)
  steps = [2, 1000][rng.below(2)]
  var has_had_floor = [true, true, false]
  for poll in 0..2700 {
    wobble = poll / period % steps
    if poll % period == 0 { desk.board.change_levels(0, up_to(4999 - wobble)) }
    if poll % period == drop_at { desk.board.change_levels(0, up_to(low + wobble)) }
    if has_newcomer and poll == plugs_at { desk.board.plug(2, newcomer) }
    if poll == lowers_at { desk.set_supply(figure) }
    desk.settle(5ms)

    if poll >= lowers_at + 1999 { expect desk.dock.supply == figure }
    if has_newcomer and poll >= plugs_at + 1999 { expect has_had_floor[2] }
    for number, floor in floors {
      has_floor = (desk.status(number).level?.milliwatts() else 0) >= floor
      expect has_floor or not has_had_floor[number]
      has_had_floor[number] = has_floor
    }
  }
}

test "a device that takes part of a ration gets back what it had before" {
  var desk = Desk.of(222_500, [port(1, 0), port(0, 0), port(2, 15_000)])
  desk.board.plug(2, Device { ..phone, request_limit: 2500 })
  desk.board.plug(0, laptop)
  desk.board.plug(1, laptop)
  desk.settle(12s)
  expect desk.powers() == [100_000, 100_000, 22_500]

  var least = 22_500
  for poll in 0..2002 {
    if poll == 2 { desk.set_supply(142_500) }
    seesaw(edit desk, poll, 4999 - poll / 9, 1001 + poll / 9)
    least = min(least, desk.powers()[2])
  }

  expect desk.dock.supply == 142_500 and least == 12_500 and desk.powers()[2] == 22_500
}

test "a device that's held to its floor while a newcomer starts reads as waiting" {
  var desk = with_two_laptops(Desk.new(200_000, [1, 0, 2])), lines = Set<Text>()
  for poll in 0..2000 {
    if poll == 200 { desk.board.plug(2, lamp) }
    seesaw(edit desk, poll, 4999 - poll / 9 % 2, 4876 + poll / 9 % 2)
    if desk.powers()[1] == 2500 and desk.status(1).reasons.has(:waiting_for_power) {
      lines.add("{desk.status(2)}")
    }
  }

  expect lines.has("port 2: 2.5 W (5 V at 500 mA): it's still connecting")
  expect desk.powers()[1] >= 97_500
}

test "nothing is rationed because polls are slow, or one is late" {
  var desk = Desk.new(100_000, [0, 0])
  desk.board.plug(0, laptop)
  desk.settle()
  desk.board.plug(1, laptop)
  desk.run(120ms)
  period = each(1s, 1m)
  desk.run(period * 30, period)
  expect offers_to(0).all(offer => offer >= 50_000) and offers_to(1) == [50_000]
  expect desk.powers() == [50_000, 50_000]
}

test "nothing is rationed while the supply keeps up with a figure that falls on every poll" {
  var desk = with_two_laptops(Desk.new(200_000, [0, 0]))
  for poll in 1..=2000 {
    desk.set_supply(u32(200_000 - 40 * poll))
    desk.settle(5ms)
  }

  expect (offers_to(0) + offers_to(1)).all(offer => offer >= 60_000)
}

test "a newcomer that has waited for a faulty port is offered its whole share when that's mended" {
  var desk = Desk.of(100_000, [port(0, 0), port(1, 45_000)])
  desk.board.plug(0, laptop)
  desk.settle()
  desk.board.set_defect(0, :dead)
  desk.board.plug(1, laptop)
  desk.run(1m)
  desk.board.set_defect(0, none)
  desk.run(3s)
  expect offers_to(1) == [97_500]
}

// Devices that keep changing their lists while power is wanted back.
import random
import ../power { Currents, Levels }
import ./desk { Desk, laptop, phone, port }
import ./model

fn up_to(milliamps: Int) -> Levels { Levels { v20: Currents { max: u16(milliamps) } } }

// Polls once, in which nobody may be cut off. Before that, port 0 lists `high` on one poll in nine,
// and `low` two polls later, so that each laptop is offered its share just when that's large.
fn seesaw(edit desk: Desk, poll: Int, high: Int, low: Int) {
  if poll % 9 == 0 { desk.board.change_levels(0, up_to(high)) }
  if poll % 9 == 2 { desk.board.change_levels(0, up_to(low)) }
  desk.settle(5ms)
}

fn with_two_laptops(take desk: Desk) -> Desk {
  desk.board.plug(0, laptop)
  desk.board.plug(1, laptop)
  desk.settle()
  expect desk.powers()[..2] == [100_000, 100_000]
  desk
}

test "a device that keeps changing its list can't keep a guaranteed port off" {
  [first, second, third] = each([1, 0, 2], [2, 1, 0])
  ports = [port(first, 0), port(second, 0), port(third, 45_000)]
  var desk = with_two_laptops(Desk.of(200_000, ports))
  for poll in 0..12_200 {
    if poll == 200 { desk.board.plug(2, laptop) }
    seesaw(edit desk, poll, 4999 - poll / 9 % 2, 4876 + poll / 9 % 2)
    if poll >= 2199 { expect (desk.status(2).level?.milliwatts() else 0) >= 45_000 }
  }
}

test "a device that keeps changing its list can't hold the supply above a lower figure" {
  var desk = with_two_laptops(Desk.new(200_000, [1, 0]))
  for poll in 0..2002 {
    if poll == 2 { desk.set_supply(120_000) }
    seesaw(edit desk, poll, 4999 - poll / 9, 1001 + poll / 9)
  }

  expect desk.dock.supply == 120_000
}

test "whatever rhythm a device lists in, a floor and a lower figure are reached within 10 s" (
  seed: u32,
) {
  set_time_limit(120s)
  var rng = random.new(seed)
  ports = List.filled_by(3, _ => port(rng.below(3), [u32(0), 15_000, 45_000][rng.below(3)]))
  var desk = with_two_laptops(Desk.of(200_000, ports))
  figure = [u32(200_000), 200_000, 135_000, 170_000][rng.below(4)]
  newcomer = [laptop, phone][rng.below(2)]
  devices = [laptop, laptop, newcomer]
  floors = List.filled_by(3, number => model.floor_of(devices[number], ports[number]).milliwatts())

  // A change of current alone takes nine polls, so most of these rhythms keep step with the offers.
  period = [9, 9, 9, 18, 2 + rng.below(30)][rng.below(5)]
  drop_at = 1 + rng.below(period - 1)
  low = [2250, 2250 + rng.below(2700)][rng.below(2)]
  plugs_at = rng.below(600)
  lowers_at = rng.below(600)
  var has_had_floor = [true, true, false]
  for poll in 0..2700 {
    wobble = poll / period % 2
    if poll % period == 0 { desk.board.change_levels(0, up_to(4999 - wobble)) }
    if poll % period == drop_at { desk.board.change_levels(0, up_to(low + wobble)) }
    if poll == plugs_at { desk.board.plug(2, newcomer) }
    if poll == lowers_at { desk.set_supply(figure) }
    desk.settle(5ms)

    if poll >= lowers_at + 1999 { expect desk.dock.supply == figure }
    if poll >= plugs_at + 1999 { expect has_had_floor[2] }
    for number, floor in floors {
      has_floor = (desk.status(number).level?.milliwatts() else 0) >= floor
      expect has_floor or not has_had_floor[number]
      has_had_floor[number] = has_floor
    }
  }
}

// Devices that keep changing their lists while power is wanted back.
import ../power { Currents, Levels }
import ./desk { Desk, laptop, port }

fn up_to(milliamps: Int) -> Levels { Levels { v20: Currents { max: u16(milliamps) } } }

// Polls once, in which nobody may be cut off. Before that, port 0 lists `high` on one poll in nine,
// and `low` two polls later, so that each laptop is offered its share just when that's large.
fn seesaw(edit desk: Desk, poll: Int, high: Int, low: Int) {
  if poll % 9 == 0 { desk.board.change_levels(0, up_to(high)) }
  if poll % 9 == 2 { desk.board.change_levels(0, up_to(low)) }
  desk.settle(5ms)
}

fn with_two_laptops(take desk: Desk) -> Desk {
  desk.board.plug(0, laptop)
  desk.board.plug(1, laptop)
  desk.settle()
  expect desk.powers()[..2] == [100_000, 100_000]
  desk
}

test "a device that keeps changing its list can't keep a guaranteed port off" {
  [first, second, third] = each([1, 0, 2], [2, 1, 0])
  ports = [port(first, 0), port(second, 0), port(third, 45_000)]
  var desk = with_two_laptops(Desk.of(200_000, ports))
  for poll in 0..12_200 {
    if poll == 200 { desk.board.plug(2, laptop) }
    seesaw(edit desk, poll, 4999 - poll / 9 % 2, 4876 + poll / 9 % 2)
    if poll >= 2199 { expect (desk.status(2).level?.milliwatts() else 0) >= 45_000 }
  }
}

test "a device that keeps changing its list can't hold the supply above a lower figure" {
  var desk = with_two_laptops(Desk.new(200_000, [1, 0]))
  for poll in 0..2002 {
    if poll == 2 { desk.set_supply(120_000) }
    seesaw(edit desk, poll, 4999 - poll / 9, 1001 + poll / 9)
  }

  expect desk.dock.supply == 120_000
}

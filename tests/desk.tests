// A dock on a simulated board, and some devices to plug into it.
import dockpower { Dock, PortConfig }
import ../controller { Controller, PortNumber }
import ../power { Currents, Level, Levels, Milliwatts, Rating, Voltage }
import ../simulator { Board, Device }
import ../status { Status }
import ../timing { Timing }

pub const port_rating = Rating { voltage: :v20, milliamps: 5000 }

// It can use 30 W to 100 W.
pub const laptop = Device {
  levels: Levels { v15: Currents { min: 2000, max: 3000 }, v20: Currents { min: 2250, max: 5000 } },
}

// It can use up to 27 W.
pub const phone = Device {
  levels: Levels { v5: Currents { max: 3000 }, v9: Currents { min: 1000, max: 3000 } },
}

// It never says anything.
pub const lamp = Device { ..phone, manner: :silent }

// It can use any current at 20 V, up to 100 W.
pub const monitor = Device { levels: Levels { v20: Currents { max: 5000 } } }

pub fn level(voltage: Voltage, milliamps: u16) -> Level { Level { voltage, milliamps } }

pub fn port(priority: Int, guarantee: Milliwatts) -> PortConfig {
  PortConfig { rating: port_rating, priority, guarantee }
}

pub data Desk { dock: Dock, board: Board }

// Makes a desk with one port for each priority.
pub fn Desk.new(supply: Milliwatts, priorities: [Int]) -> Desk {
  Desk.of(supply, priorities.map(priority => PortConfig { rating: port_rating, priority }))
}

pub fn Desk.of(supply: Milliwatts, ports: [PortConfig], timing: Timing = Timing {}) -> Desk {
  Desk { dock: Dock.new(supply, ports, timing), board: Board.new(supply, ports.size) }
}

// A dock of one port, a second after the device was plugged in.
pub fn Desk.alone(device: Device, supply: Milliwatts = 100_000) -> Desk {
  var desk = Desk.new(supply, [0])
  desk.board.plug(0, device)
  desk.run(1s)
  desk
}

// A 100 W dock on which a laptop has all the power.
pub fn Desk.busy(priorities: [Int], laptop_on: PortNumber = 0) -> Desk {
  var desk = Desk.new(100_000, priorities)
  desk.board.plug(laptop_on, laptop)
  desk.run(1s)
  expect desk.board.contract(laptop_on) == level(:v20, 5000)
  desk
}

// Plugs these devices into the first ports, all at once, and lets the dock settle.
pub fn Desk.plug_all(edit self, devices: [Device]) {
  for number, device in devices { @board.plug(number, device) }
  @settle()
}

// Has the driver cut a port off, by killing its controller and then mending it. The first reading
// is missed after 5 ms, and the driver gives up 50 ms after that, so 55 ms is just long enough.
pub fn Desk.cut_off(edit self, number: PortNumber) {
  @board.set_defect(number, :dead)
  @run(55ms)
  @board.set_defect(number, none)
}

pub fn Desk.set_supply(edit self, supply: Milliwatts) {
  @dock.set_supply(supply)
  @board.set_supply(max(@board.supply, supply))
  @withdraw_power()
}

// Takes power away as soon as the dock stops relying on it, so that the referee holds it to that.
fn Desk.withdraw_power(edit self) { @board.set_supply(min(@board.supply, @dock.supply)) }

// Polls the dock after each period, for as long as `time`.
pub fn Desk.run(edit self, time: Duration, period: Duration = 5ms) {
  for _ in 0..time / period {
    @board.advance(period)
    now = @board.now
    with Controller = edit @board { @dock.poll(now) }
    @withdraw_power()
  }
}

// Runs the dock for as long as `time`, and returns how often a port's output was switched off.
pub fn Desk.count_cuts(edit self, number: PortNumber, time: Duration) -> Int {
  var cuts = 0
  for _ in 0..time / 5ms {
    was_on = @board.output(number) is not none
    @run(5ms)
    if was_on and @board.output(number) is none { cuts += 1 }
  }

  cuts
}

pub fn Desk.status(self, number: PortNumber) -> Status {
  @dock.status(number) else panic("there's no port {number}")
}

fn Desk.port_count(self) -> Int {
  var count = 0
  while @dock.status(count) is not none { count += 1 }
  count
}

// The milliwatts that each port's output is set to.
pub fn Desk.powers(self) -> List<Int> {
  List.filled_by(@port_count(), number => Int(@board.output(number)?.milliwatts() else 0))
}

// Runs the dock for as long as `time`, in which nobody may be cut off.
pub fn Desk.settle(edit self, time: Duration = 3s) {
  for _ in 0..time / 5ms {
    @run(5ms)
    for number in 0..@port_count() {
      reasons = @status(number).reasons
      expect not reasons.any(reason => reason is :kept_power | :bad_voltage | :no_response)
    }
  }
}

pub data SentOffer { number: PortNumber, level: Level }

// The offers that the driver has sent, leaving out its first `skip` messages of any kind.
pub fn offers(skip: Size = 0) -> List<SentOffer> {
  Controller.send.calls[skip..].filter_map(call => match call.args.message {
    :offer(offered, _) => SentOffer { number: call.args.number, level: offered }
    else => none
  })
}

// The milliwatts of each offer that a port has been sent.
pub fn offers_to(number: PortNumber) -> List<Int> {
  offers().filter(offer => offer.number == number).map(offer => Int(offer.level.milliwatts()))
}

// Runs the dock for as long as `time`, and returns how many offers it made.
pub fn Desk.count_offers(edit self, time: Duration, period: Duration = 5ms) -> Int {
  sent = Controller.send.calls.size
  @run(time, period)
  offers(sent).size
}

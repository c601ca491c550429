// Simulated port controllers and devices, for tests and demos.
//
// The simulator also referees the driver. It keeps its own account of what each device has been
// told and what each output is set to, and panics as soon as a command breaks one of the rules.

pub module

import random
import ./controller { Controller, FromDevice, Plug, PortNumber, Reading, ToDevice }
import ./power { Level, Levels, Milliwatts, Rating, Voltage, starting_level }

const slew_millivolts_per_ms = 250
const drain_millivolts_per_ms = 100
const discharged_millivolts = 800

// How a device answers the dock.
pub type Manner =
  | cooperative
  | modest      // It requests half of the current that it's offered.
  | greedy      // It requests more than it's offered.
  | stubborn    // It ignores an offer of less than it has.
  | indecisive  // It lists its levels, but ignores offers.
  | silent      // It never says anything, like a lamp.

pub data Device {
  levels: Levels,
  cable: Rating = Rating { voltage: :v20, milliamps: 5000 },
  manner: Manner = :cooperative,
  request_limit: u16 = u16.max_value(),  // It never requests more milliamps, whatever it lists.
}

// What can be wrong with a port.
pub type Defect =
  | dead                      // The controller doesn't answer or obey.
  | deaf                      // It answers readings, but ignores commands.
  | loses_acknowledgments     // It obeys, but doesn't say so.
  | refuses_to_drive          // It ignores `drive`, and obeys the other commands.
  | refuses_voltage(Voltage)  // It ignores only a `drive` to this voltage.
  | welded                    // A live output won't switch off.
  | sags(u16)                 // The voltage goes no higher than these millivolts.
  | overshoots                // The voltage is a fifth too high.
  | surges(u16)               // It reads these millivolts whenever the output is on.

// An offer, and when the time to request it ends.
pub data Offer { level: Level, lapses: Duration }

// What a device has been told, and has said, since it last lost power.
data Dialog {
  contract: Level? = none,
  offer: Offer? = none,  // that the device has heard
  accepted: Level? = none,

  // The offer that the driver has sent and had no answer to. It may have been lost on the way,
  // which the driver can't tell.
  unanswered: Offer? = none,

  // The answer to the latest offer. It's good for one change of level.
  request: Level? = none,
}

type Socket {
  device: Device? = none,
  next_device: Device? = none,
  listed: Levels = Levels {},  // the latest that the driver has read from this plug
  defect: Defect? = none,
  insertions: u32 = 0,
  output: Level? = none,
  microvolts: Int = 0,
  is_draining: Bool = false,
  needs_discharge: Bool = true,
  inbox: Deque<FromDevice> = Deque(),
  dialog: Dialog = Dialog {},
}

pub type Board {
  pub readonly supply: Milliwatts,
  sockets: List<Socket>,
  pub readonly now: Duration = 0s,
  loss: F64 = 0.0,
  rng: random.Rng = random.new(0),
}

pub fn Board.new(supply: Milliwatts, port_count: Size) -> Board {
  Board { supply, sockets: List.filled(port_count, Socket {}) }
}

// Changes the supply that each later command is checked against.
pub fn Board.set_supply(edit self, supply: Milliwatts) { @supply = supply }

// Plugs a device in, in place of any that's there.
pub fn Board.plug(edit self, number: PortNumber, device: Device) {
  @unplug(number)
  @sockets[number].device = device
  @sockets[number].insertions +%= 1
}

// Plugs a device in just after the port's next reading, before the driver can act on that.
pub fn Board.plug_after_reading(edit self, number: PortNumber, device: Device) {
  @sockets[number].next_device = device
}

pub fn Board.unplug(edit self, number: PortNumber) {
  edit socket = @sockets[number]
  if socket.device.take() is none { return }
  socket.switch_off()
  socket.end_dialog()
  socket.listed = Levels {}
  socket.needs_discharge = true
}

// Breaks a port, or mends it if `defect` is none.
pub fn Board.set_defect(edit self, number: PortNumber, defect: Defect?) {
  @sockets[number].defect = defect
  @sockets[number].advance(0s)
}

// Loses this fraction of all readings, commands and acknowledgments, at random.
pub fn Board.set_loss(edit self, fraction: F64, seed: Int = 0) {
  require 0.0 <= fraction <= 1.0

  @loss = fraction
  @rng = random.new(seed)
}

// Lets time pass, in which the voltages move.
pub fn Board.advance(edit self, elapsed: Duration) {
  require elapsed >= 0s

  @now += elapsed
  for edit socket in @sockets { socket.advance(min(elapsed, 1s)) }
}

pub fn Board.millivolts(self, number: PortNumber) -> Int { @sockets[number].millivolts() }

// The level that a port's output is set to, or none if it's off.
pub fn Board.output(self, number: PortNumber) -> Level? { @sockets[number].output }

// The level that the device has been told it may draw, or none if it has negotiated none.
pub fn Board.contract(self, number: PortNumber) -> Level? { @sockets[number].dialog.contract }

// The latest offer that the device has heard, until it's told that a request is accepted.
pub fn Board.offer(self, number: PortNumber) -> Offer? { @sockets[number].dialog.offer }

// Has a device change what it can use, and tell the dock.
pub fn Board.change_levels(edit self, number: PortNumber, levels: Levels) {
  edit device = @sockets[number].device else panic("nothing is plugged into port {number}")
  device.levels = levels
  if device.manner is not :silent { @say(number, :levels(levels)) }
}

pub fn Board.change_manner(edit self, number: PortNumber, manner: Manner) {
  edit device = @sockets[number].device else panic("nothing is plugged into port {number}")
  device.manner = manner
}

// Has a device send any message at all, if it has power.
pub fn Board.say(edit self, number: PortNumber, message: FromDevice) {
  if @sockets[number].output is not none { @sockets[number].say(message) }
}

pub Board is Controller {
  fn read(edit self, number: PortNumber) -> Reading? {
    if @sockets[number].defect is some(:dead) or @is_lost() { return none }
    millivolts = u16(@millivolts(number))
    edit socket = @sockets[number]
    reading = Reading { plug: socket.plug(), millivolts, message: socket.inbox.pop_front() }
    socket.note_reading(reading.message, @now)
    if socket.next_device.take() is some(device) { @plug(number, device) }
    reading
  }

  fn discharge(edit self, number: PortNumber) -> Bool {
    if not @obeys(number) { return false }
    @sockets[number].is_draining = true
    @sockets[number].advance(0s)
    @acknowledges(number)
  }

  fn drive(edit self, number: PortNumber, plug: Plug, level: Level) -> Bool {
    if not @obeys(number) or @sockets[number].plug() != plug { return false }
    if @sockets[number].defect is some(:refuses_to_drive) { return false }
    if @sockets[number].defect == Defect.refuses_voltage(level.voltage) { return false }
    @sockets[number].drive(level)
    @check_supply()
    @acknowledges(number)
  }

  fn send(edit self, number: PortNumber, plug: Plug, message: ToDevice) -> Bool {
    if @sockets[number].plug() != plug { return false }
    @sockets[number].note_sending(message, @now)
    if not @obeys(number) { return false }
    @sockets[number].deliver(message, @now)
    @check_supply()
    @acknowledges(number)
  }
}

fn Board.is_lost(edit self) -> Bool { @loss > 0.0 and @rng.chance(@loss) }

fn Board.obeys(edit self, number: PortNumber) -> Bool {
  @sockets[number].defect is not some(:dead | :deaf) and not @is_lost()
}

fn Board.acknowledges(edit self, number: PortNumber) -> Bool {
  @sockets[number].defect is not some(:loses_acknowledgments) and not @is_lost()
}

fn Board.check_supply(self) {
  total = @sockets.sum(socket => socket.committed(@now))
  if total > @supply {
    panic("{total} mW are promised from a supply of {@supply} mW")
  }
}

fn nominal_millivolts(level: Level) -> Int { Int(level.voltage.volts) * 1000 }

fn milliwatts(level: Level?) -> Int {
  some(held) = level else return 0
  nominal_millivolts(held) * held.milliamps / 1000
}

// The most power that the device has been led to expect, or that the output could deliver.
fn Socket.committed(self, now: Duration) -> Int {
  offered = if @dialog.offer is some(offer) and now < offer.lapses {
    milliwatts(offer.level)
  } else {
    0
  }

  told = max(offered, max(milliwatts(@dialog.contract), milliwatts(@dialog.accepted)))
  output = @output else return told

  // A voltage that's still well above its setting delivers more power at the same current.
  millivolts = @microvolts / 1000
  is_falling = millivolts > nominal_millivolts(output) * 105 / 100
  max(told, if is_falling { millivolts * output.milliamps / 1000 } else { milliwatts(output) })
}

fn Socket.plug(self) -> Plug? { Plug { insertion: @insertions, cable: (try @device).cable } }

fn Socket.millivolts(self) -> Int {
  if @defect is some(:surges(millivolts)) and @output is not none { return millivolts }
  if @defect is some(:overshoots) { @microvolts * 6 / 5000 } else { @microvolts / 1000 }
}

fn Socket.switch_off(edit self) {
  if @defect is some(:welded) and @millivolts() > discharged_millivolts { return }
  @output = none
  @end_dialog()
}

fn Socket.end_dialog(edit self) {
  @dialog = Dialog {}
  @inbox.clear()
}

fn Socket.advance(edit self, elapsed: Duration) {
  if @is_draining { @switch_off() }
  if @output is some(level) {
    step = elapsed.micros() * slew_millivolts_per_ms
    @microvolts += (nominal_millivolts(level) * 1000 - @microvolts).clamp(-step, step)
  } else if @is_draining {
    @microvolts = max(@microvolts - elapsed.micros() * drain_millivolts_per_ms, 0)
  }

  if @defect is some(:sags(limit)) { @microvolts = min(@microvolts, Int(limit) * 1000) }
  if @is_draining and @millivolts() <= discharged_millivolts { @needs_discharge = false }
}

fn Socket.drive(edit self, level: Level) {
  if @needs_discharge { panic("a port was switched on before it was discharged") }
  if not @dialog.allows(level) {
    is_safe =
      level.voltage == starting_level.voltage and level.milliamps <= starting_level.milliamps
    if not is_safe { panic("the device didn't agree to {level}") }
    @dialog.request = none
  }

  currents = @listed.at(level.voltage)
  is_rise = level.voltage.volts > (@output else starting_level).voltage.volts
  if is_rise and (currents.max == 0 or currents.max < currents.min) {
    panic("the device no longer lists {level.voltage.volts} V")
  }

  @output = level
  @is_draining = false
}

// Whether the device is waiting for the output to change to this level, or to more current.
fn Dialog.allows(self, level: Level) -> Bool {
  @request is some(request)
    and @accepted == request
    and level.voltage == request.voltage
    and level.milliamps <= request.milliamps
}

fn Socket.say(edit self, message: FromDevice) { @inbox.push_back(message) }

// A message counts from when the driver reads it. An answer that's there when a late poll arrives
// is in time.
fn Socket.note_reading(edit self, message: FromDevice?, now: Duration) {
  if message is some(:levels(levels)) { @listed = levels }
  offer = @dialog.unanswered else return
  if message is some(:request(level, milliamps))
      and level == offer.level
      and 0 < milliamps <= level.milliamps {
    @dialog.request = Level { ..level, milliamps }
    @dialog.unanswered = none
  } else if now >= offer.lapses {
    @dialog.unanswered = none
  }
}

// Records a message that the driver is sending, whether or not it will arrive.
fn Socket.note_sending(edit self, message: ToDevice, now: Duration) {
  if message is :offer(_, _) | :reject { @dialog.request = none }
  if message is :offer(level, time) { @dialog.unanswered = Offer { level, lapses: now + time } }
}

// The milliamps that a device requests from an offer, or none if it doesn't answer.
fn answer(manner: Manner, offer: Level, contract: Level?) -> u16? {
  match manner {
    :cooperative => offer.milliamps
    :modest => offer.milliamps - offer.milliamps / 2
    :greedy => offer.milliamps.checked_add(1)
    :stubborn => if milliwatts(offer) < milliwatts(contract) { none } else { offer.milliamps }
    :indecisive | :silent => none
  }
}

fn Socket.deliver(edit self, message: ToDevice, now: Duration) {
  device = @device else return
  if @needs_discharge { panic("a port spoke before it was discharged") }

  match message {
    :ask_levels => if device.manner is not :silent { @say(:levels(device.levels)) }
    :offer(level, time) => {
      if level.voltage.volts > device.cable.voltage.volts
          or level.milliamps > device.cable.milliamps {
        panic("the cable can't carry {level}")
      }

      currents = @listed.at(level.voltage)
      is_listed = currents.min <= level.milliamps <= currents.max
      if level != starting_level and not is_listed { panic("the device didn't list {level}") }
      @dialog.offer = Offer { level, lapses: now + time }
      if answer(device.manner, level, @dialog.contract) is some(milliamps) {
        @say(:request(level, min(milliamps, device.request_limit)))
      }
    }
    :reject => {}
    :accept(level) => {
      if @dialog.request != level { panic("the device didn't request {level}") }
      @dialog.offer = none
      @dialog.accepted = level
    }
    :ready(level) => {
      error = (@millivolts() - nominal_millivolts(level)).abs()
      if @output != level or error * 10 > nominal_millivolts(level) {
        panic("the device was told that {level} is ready, and it isn't")
      }

      @dialog.request = none
      @dialog.accepted = none
      @dialog.contract = level
    }
  }
}

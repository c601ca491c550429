// The connection to one port's controller. Every call of `Controller` goes through here.
import ./controller { Controller, Plug, PortNumber, Reading, ToDevice }
import ./power { Level }

// A socket counts as discharged at or below this.
pub const discharged_millivolts = 800

// Commands go to the plug that the latest reading showed.
pub type Link { pub readonly number: PortNumber, pub readonly plug: Plug? = none }

pub fn Link.new(number: PortNumber) -> Link { Link { number } }

pub fn Link.read(edit self) -> Reading? {
  reading = try Controller.read(@number)
  @plug = reading.plug
  reading
}

pub fn Link.discharge(self) -> Bool { Controller.discharge(@number) }

pub fn Link.drive(self, level: Level) -> Bool {
  plug = @plug else return false
  Controller.drive(@number, plug, level)
}

pub fn Link.send(self, message: ToDevice) -> Bool {
  plug = @plug else return false
  Controller.send(@number, plug, message)
}

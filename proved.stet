// This file is only here for its proofs. Whether a poll ends, panics or allocates depends on the
// controller too, so those claims need one that does nothing but answer.
import ./controller { Controller, Plug, PortNumber, Reading, ToDevice }
import ./dockpower { Dock }
import ./power { Level }
import ./status { Status }

pub data FixedAnswers { reading: Reading?, is_acknowledged: Bool }

FixedAnswers is Controller {
  fn read(self, _number: PortNumber) -> Reading? { @reading }
  fn discharge(self, _number: PortNumber) -> Bool { @is_acknowledged }
  fn drive(self, _number: PortNumber, _plug: Plug, _level: Level) -> Bool { @is_acknowledged }
  fn send(self, _number: PortNumber, _plug: Plug, _message: ToDevice) -> Bool { @is_acknowledged }
}

pub fn poll_once(edit dock: Dock, answers: FixedAnswers, now: Duration) {
  claim terminates
  claim never panics
  claim never allocates
  claim never frees

  with Controller = answers { dock.poll(now) }
}

pub fn status_of(dock: Dock, number: PortNumber) -> Status? {
  claim never panics

  dock.status(number)
}

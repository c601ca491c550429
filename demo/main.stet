// A morning at a desk with a 100 W dock. To drive real hardware, put your own provider of
// `Controller` in place of the simulated board.
import dockpower { Dock, PortConfig }
import ../controller { Controller }
import ../power { Currents, Levels, Rating }
import ../simulator { Board, Device }

const supply = 100_000

const ports = [
  PortConfig { rating: Rating { voltage: :v20, milliamps: 5000 }, priority: 1 },  // for a laptop
  PortConfig { rating: Rating { voltage: :v9, milliamps: 3000 }, priority: 2 },   // for a phone
  PortConfig { rating: Rating { voltage: :v20, milliamps: 3000 } },               // for a guest
]

const laptop = Device {
  levels: Levels { v15: Currents { min: 2000, max: 3000 }, v20: Currents { min: 2250, max: 5000 } },
}

const phone = Device {
  levels: Levels { v5: Currents { max: 3000 }, v9: Currents { min: 1000, max: 3000 } },
}

// Polls the dock for three seconds, and then prints its report.
fn show(event: Str, edit dock: Dock, edit board: Board) {
  for _ in 0..600 {
    board.advance(5ms)
    now = board.now
    with Controller = edit board { dock.poll(now) }
  }

  Console.print("== {event}\n{dock.report()}\n")
}

fn main() {
  var dock = Dock.new(supply, ports), board = Board.new(supply, ports.size)

  board.plug(0, laptop)
  show("A laptop is plugged in", edit dock, edit board)

  board.plug(1, phone)
  show("A phone is plugged in, and the laptop makes room", edit dock, edit board)

  board.plug(2, Device { ..laptop, cable: Rating { voltage: :v20, milliamps: 2500 } })
  show("A guest plugs in a laptop with a thin cable", edit dock, edit board)

  board.change_levels(0, Levels { v20: Currents { max: 1000 } })
  show("The first laptop's battery is full", edit dock, edit board)

  board.set_defect(1, :welded)
  board.unplug(1)
  show("The phone leaves, but its port won't switch off", edit dock, edit board)
}

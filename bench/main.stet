// Times a poll on docks of several sizes. The times include the simulated controllers.
import dockpower { Dock, PortConfig }
import ../controller { Controller }
import ../power { Currents, Levels, Milliwatts, Rating }
import ../simulator { Board, Device }

const laptop = Device {
  levels: Levels {
    v5: Currents { max: 3000 },
    v9: Currents { max: 3000 },
    v15: Currents { max: 3000 },
    v20: Currents { min: 2250, max: 5000 },
  },
}

// Every port has a laptop, and one is replugged each second. The ports take turns at each priority.
// With a `swing`, the supply goes down or back up by that much before every poll.
fn measure(
  port_count: Size,
  priority_count: Size,
  supply: Milliwatts,
  polls: Int,
  swing: Milliwatts = 0,
) {
  rating = Rating { voltage: :v20, milliamps: 5000 }
  ports =
    List.filled_by(port_count, number => PortConfig { rating, priority: number % priority_count })
  var dock = Dock.new(supply, ports), board = Board.new(supply, port_count)
  for number in 0..port_count { board.plug(number, laptop) }

  start = Clock.monotonic()
  for poll in 0..polls {
    if poll % 1000 == 0 { board.plug(poll / 1000 % port_count, laptop) }
    if swing > 0 {
      dock.set_supply(if poll % 2 == 0 { supply - swing } else { supply })
    }

    board.advance(1ms)
    now = board.now
    with Controller = edit board { dock.poll(now) }
  }

  nanoseconds = (Clock.monotonic() - start).micros() * 1000 / polls
  summary = dock.report().cut('\n').0
  Console.print(
    "{port_count} ports, {priority_count.with_noun("priority", "priorities")}: {nanoseconds} ns a poll, with {summary}"
  )
}

fn main() {
  measure(4, 3, 200_000, 3_600_000)
  measure(16, 16, 800_000, 3_600_000)
  measure(16, 3, 800_000, 360_000)
  for supply in [u32(100_000), 800_000, 1_599_999, u32.max_value()] {
    measure(16, 1, supply, 360_000)
  }

  measure(1000, 1000, 50_000_000, 60_000)
  measure(1000, 3, 50_000_000, 6000)

  Console.print("With a change of supply before every poll:")
  measure(16, 1, 800_000, 360_000, swing: 200_000)
  measure(16, 1, u32.max_value(), 360_000, swing: u32.max_value() - 40_000)
  measure(1000, 3, u32.max_value(), 6000, swing: u32.max_value() - 50_000_000)
}

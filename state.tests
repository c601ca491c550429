import bytes

test "a port's state is small, even with the delay that rationing keeps for it" {
  state = PortState.new(0, Rating { voltage: :v20, milliamps: 5000 }, 0, starting_power)
  expect bytes.memory_size((state, 0s)) is some(size) and size <= 256
}

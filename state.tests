import bytes

test "a port's state is small" {
  state = PortState.new(0, Rating { voltage: :v20, milliamps: 5000 }, 0, starting_power)
  expect bytes.memory_size(state) is some(size) and size <= 256
}

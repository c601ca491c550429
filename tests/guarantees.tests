// Ports that are guaranteed some power.
import dockpower { Dock, PortConfig, SupplyTooSmall }
import ./desk { port, port_rating }

const ordinary = PortConfig { rating: port_rating }

test "guarantees that total more than the supply are refused, naming the total" {
  ports = [port(0, 60_000), port(0, 40_000), ordinary]
  expect Dock.new(100_000, ports) fails SupplyTooSmall { needed: 102_500 }
}

test "a guarantee counts as at least the starting power, and at most the rating" {
  ports = [port(0, each(200_000, u32.max_value())), each(ordinary, port(0, 0), port(0, 2499))]
  expect Dock.new(102_500, ports).promised() == 0
  expect Dock.new(102_499, ports) fails SupplyTooSmall { needed: 102_500 }
}

import random
import ./model

test "a chip is refused exactly if it shares an address, and the first one is given" {
  first = Socket { name: "a", cpu_address: 5, step: Step(each(1, 2, 4)) }
  second = Socket { name: "b", cpu_address: each(0..16), step: Step(each(1, 2, 4)) }
  (first_size, second_size) = (each(1, 3), each(1, 4))
  taken = model.cpu_addresses_of(first, first_size)
  shared = model.cpu_addresses_of(second, second_size).filter(at => taken.has(at))

  var board = Board.new(), refusal: Misfit? = none
  board.add(first, first_size)
  board.add(second, second_size) catch misfit { refusal = misfit }
  expect refusal == shared.min().map(at => Misfit.shares("a", at))
}

test "a chip may end at 0xffffffff, and no later" {
  step = Step(each(1, 2, 4))
  socket = Socket { name: "a", cpu_address: 0xffff_ffff - 2 * step, step }
  var board = Board.new()
  expect board.add(Socket { ..socket, cpu_address: socket.cpu_address + 1 }, 3) fails :too_high
  board.add(socket, 3)
  expect board.range_at(0xffff_ffff, 1 << 32) == model.straight(2, 3)
  expect board.range_at(0xffff_ffff, 1 << 50) fails Gap { cpu_address: 0x1_0000_0000 }
}

test "a range has the byte at each address, or else gives the first that has none" (seed: u32) {
  var rng = random.new(seed)
  mapped = model.random_set(edit rng, base: 2, size: 40, chance_of_gap: 0.1)
  for _ in 0..20 {
    start = rng.below(44)
    size = 1 + rng.below(44 - start)
    expected = List.filled_by(size, i => mapped.cpu_addresses.find(start + i))
    range = mapped.board.range_at(start, start + size) catch gap {
      expect expected.find(none) == gap.cpu_address - start
      continue
    }

    expect not expected.has(none)
    expect model.addresses_of(range) == expected.filter_map(address => address)
  }
}

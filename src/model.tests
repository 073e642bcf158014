// A slow and obvious version of the checks, and random ones to try it on. It shares no arithmetic
// with the program.
import random
import ./board { Board, Socket }
import ./checks { ByteOrder, Check, Crc, Expected, Finish, Formula, Span, Sum }
import ./description { Description, Spare }
import ./equations { Cell }
import ./job { Job }
import ./ranges { Range, Step, Strand, Weave }

pub fn straight(start: Size, end: Size) -> Range { :straight(Span { start, end }) }

// Lists the addresses of a range, in the order that they're read.
pub fn addresses_of(range: Range) -> List<Int> {
  match range {
    :straight(span) => List.filled_by(span.end - span.start, i => span.start + i)
    :woven(weave) => {
      var placed = List<(Int, Int)>()
      for strand in weave.strands {
        var place: Int = strand.first
        for address in strand.span.start..strand.span.end {
          placed.push((place, address))
          place += strand.step
        }
      }

      placed.sort()
      expect placed.map(pair => pair.0) == List.filled_by(weave.size, i => Int(i))
      placed.map(pair => pair.1)
    }
  }
}

fn bytes_of(range: Range, rom: [u8]) -> List<u8> { addresses_of(range).map(at => rom[at]) }

fn number(bytes: [u8], order: ByteOrder) -> Int {
  var value = 0
  for byte in if order == :big { copy bytes } else { bytes.reversed() } {
    value = value * 256 + byte
  }

  value
}

fn plain_crc(bytes: [u8], width: Int, init: Int, parameters: Crc) -> Int {
  var register = init
  for byte in bytes {
    for step in 0..8 {
      bit = (Int(byte) >> if parameters.is_reflected { step } else { 7 - step }) & 1
      top = register >> (width - 1)
      register = register * 2 % (1 << width)
      if top != bit { register ^= Int(parameters.poly) }
    }
  }

  if parameters.is_reflected {
    var mirrored = 0
    for bit in 0..width { mirrored = mirrored * 2 + ((register >> bit) & 1) }
    register = mirrored
  }

  register ^ Int(parameters.xor_out)
}

pub fn checksum(check: Check, rom: [u8]) -> Int {
  var bytes = List<u8>(), total = Int(check.init)
  for range in check.ranges { bytes.extend(bytes_of(range, rom)) }
  modulus = 1 << (8 * check.size)
  match check.formula {
    :sum(sum) => {
      for word in bytes.chunks(sum.word_size) { total += number(word, check.order) }
      match sum.finish {
        :plain => total % modulus
        :negated => (-total).floor_mod(modulus)
        :inverted => modulus - 1 - total % modulus
      }
    }
    :xor => {
      for word in bytes.chunks(check.size) { total ^= number(word, check.order) }
      total
    }
    :crc(parameters) => plain_crc(bytes, 8 * check.size, total, parameters)
  }
}

pub fn passes(check: Check, rom: [u8]) -> Bool {
  checksum(check, rom) == match check.expected {
    :constant(value) => Int(value)
    :stored(range) => number(bytes_of(range, rom), check.order)
  }
}

// Makes any kind of check of up to `max_size` bytes, for a ROM that's at least that long.
pub fn random_check(edit rng: random.Rng, name: Str, rom_size: Int, max_size: Int) -> Check {
  size = 1 + rng.below(max_size)
  modulus = 1 << (8 * size)
  word_size = if rng.chance(0.3) { size } else { 1 }
  formula = match rng.below(4) {
    0 | 1 => Formula.sum(Sum { word_size, finish: Finish.all[rng.below(3)] })
    2 => Formula.xor
    else => {
      poly = u32(rng.below(modulus))
      xor_out = u32(rng.below(modulus))
      Formula.crc(Crc { poly, is_reflected: rng.chance(0.5), xor_out })
    }
  }

  check_with(edit rng, name, formula, size, rom_size)
}

fn check_with(
  edit rng: random.Rng,
  name: Str,
  formula: Formula,
  size: Int,
  rom_size: Int,
) -> Check {
  modulus = 1 << (8 * size)
  step = match formula {
    :sum(sum) => sum.word_size
    :xor => size
    :crc(_) => 1
  }

  var ranges = List<Range>()
  for _ in 0..1 + rng.below(2) {
    length = step * (1 + rng.below(rom_size / step))
    start = rng.below(rom_size - length + 1)
    ranges.push(straight(start, start + length))
  }

  expected = if rng.chance(0.5) {
    Expected.constant(u32(rng.below(modulus)))
  } else {
    start = rng.below(rom_size - size + 1)
    Expected.stored(straight(start, start + size))
  }

  order = ByteOrder.all[rng.below(2)]
  Check { name, formula, size, ranges, expected, order, init: u32(rng.below(modulus)) }
}

// Replaces each range with as many bytes from all over the ROM, as if they were on several chips.
pub fn woven(edit rng: random.Rng, take check: Check, rom_size: Int) -> Check {
  check.ranges = check.ranges.map(range => random_range(edit rng, range.size(), rom_size))
  if check.expected is :stored(_) {
    check.expected = :stored(random_range(edit rng, check.size, rom_size))
  }

  check
}

fn random_range(edit rng: random.Rng, size: Int, rom_size: Int) -> Range {
  :woven(Frozen.of(random_weave(edit rng, size, rom_size)))
}

fn random_weave(edit rng: random.Rng, size: Int, rom_size: Int) -> Weave {
  var strands = List<Strand>(), is_taken = List.filled(size, false)
  while is_taken.find(false) is some(first) {
    step = Step(1 << rng.below(3))
    most = 1 + rng.below(size)
    var count = 0
    while count < most and is_taken.get(first + count * step) == false {
      is_taken[first + count * step] = true
      count += 1
    }

    strands.push(Strand { span: Span { start: 0, end: count }, first, step })
  }

  rng.shuffle(edit strands)
  var end = 0, unused = rom_size - size
  for edit strand in strands {
    gap = rng.below(unused + 1)
    strand.span = Span { start: end + gap, end: end + gap + strand.span.end }
    (end, unused) = (strand.span.end, unused - gap)
  }

  Weave { size, strands }
}

// Tries every setting of the permitted bits.
pub fn can_pass(checks: [Check], rom: [u8], permitted: [u8]) -> Bool {
  var bits = List<(Int, u8)>()
  for address, mask in permitted {
    for bit in 0..8 {
      if (mask >> bit) & 1 == 1 { bits.push((address, u8(1) << bit)) }
    }
  }

  for setting in 0..1 << bits.size {
    var changed = copy rom
    for position, (address, bit) in bits {
      if (setting >> position) & 1 == 1 { changed[address] ^= bit }
    }

    if checks.all(check => passes(check, changed)) { return true }
  }

  false
}

pub fn passing_check(edit rng: random.Rng, name: Str, rom: [u8], max_size: Int) -> Check {
  suited_to(rom, random_check(edit rng, name, rom.size, max_size))
}

// Sets the expected value so that this ROM passes, or `init` or `xor_out` if that value is stored.
fn suited_to(rom: [u8], take check: Check) -> Check {
  computed = checksum(check, rom)
  :stored(range) = check.expected else return Check { ..check, expected: :constant(u32(computed)) }
  stored = number(bytes_of(range, rom), check.order)
  match check.formula {
    :sum(sum) => {
      shortfall = if sum.finish == :plain { stored - computed } else { computed - stored }
      check.init = u32((Int(check.init) + shortfall).floor_mod(1 << (8 * check.size)))
    }
    :xor => check.init ^= u32(stored ^ computed)
    :crc(crc) => check.formula = :crc(Crc { ..crc, xor_out: crc.xor_out ^ u32(stored ^ computed) })
  }

  check
}

// Makes a check that reads these addresses one by one, and that the ROM passes.
pub fn check_over(addresses: [Int], stored: [Int], is_crc: Bool, rom: [u8]) -> Check {
  strands = List.filled_by(stored.size, first => {
    Strand { span: Span { start: stored[first], end: stored[first] + 1 }, first, step: 1 }
  })

  check = Check {
    name: "test",
    formula: if is_crc { :crc(Crc { poly: 0x2f }) } else { :sum(Sum {}) },
    size: stored.size,
    ranges: addresses.map(at => straight(at, at + 1)),
    expected: :stored(:woven(Frozen.of(Weave { size: stored.size, strands }))),
  }

  suited_to(rom, check)
}

pub data Puzzle { rom: List<u8>, permitted: List<u8>, checks: List<Check> }

pub fn job_of(puzzle: Puzzle) -> Job {
  var spares = List<Spare>()
  for start, mask in puzzle.permitted {
    spares.push(Spare { span: Span { start, end: start + 1 }, mask })
  }

  Job.new(puzzle.rom, puzzle.rom, Description { checks: puzzle.checks, spares })
}

pub fn cells_of(puzzle: Puzzle) -> List<Cell> {
  var cells = List<Cell>()
  for address, mask in puzzle.permitted {
    if mask != 0 {
      cells.push(Cell { address, value: puzzle.rom[address], mask })
    }
  }

  cells
}

// Narrow checks often pass by chance, so they give many solutions. Wide ones seldom have a second.
pub table Shape | rom_size: Int | max_size: Int | max_bits: Int {
  narrow        | 6             | 2             | 10
  wide          | 8             | 4             | 14
  woven         | 8             | 3             | 12
}

// Makes a puzzle that's small enough for `can_pass`. It starts from a ROM that passes, and
// scrambles the permitted bits. Half of the time it flips one more bit, which often leaves no
// solution.
pub fn small_puzzle(edit rng: random.Rng, shape: Shape) -> Puzzle {
  var rom = rng.bytes(shape.rom_size), permitted = List.filled(shape.rom_size, u8(0))
  count = 1 + rng.below(4)
  checks = List.filled_by(count, i => {
    check = random_check(edit rng, "c{i}", rom.size, shape.max_size)
    suited_to(rom, if shape == :woven { woven(edit rng, check, rom.size) } else { check })
  })

  while rng.chance(0.9) {
    address = rng.below(rom.size)
    mask = [u8(0xff), 0x0f, 0x01, 0x80, 0x12, 0x2c][rng.below(6)] & ~permitted[address]
    if permitted.sum(bits => bits.count_ones()) + mask.count_ones() > shape.max_bits { break }
    permitted[address] |= mask
    rom[address] ^= mask & u8(rng.below(256))
  }

  if rng.chance(0.5) { rom[rng.below(rom.size)] ^= u8(1) << rng.below(8) }
  Puzzle { rom, permitted, checks }
}

pub data Planted { puzzle: Puzzle, solution: List<u8> }

// Makes a puzzle with a known solution, and up to `max_spares` spare bytes. Half of its checks are
// sums of 24- or 32-bit words. Bytes are often blank, so that a sum is at the end of its reach.
pub fn planted_puzzle(edit rng: random.Rng, rom_size: Int, max_spares: Int) -> Planted {
  solution = noise_and_blanks(edit rng, rom_size)
  checks = List.filled_by(1 + rng.below(5), i => {
    if rng.chance(0.5) {
      return passing_check(edit rng, "c{i}", solution, max_size: 4)
    }

    size = 3 + rng.below(2)
    formula = Formula.sum(Sum { word_size: size, finish: Finish.all[rng.below(3)] })
    suited_to(solution, check_with(edit rng, "c{i}", formula, size, rom_size))
  })

  var rom = copy solution, permitted = List.filled(rom_size, u8(0))
  blanked = noise_and_blanks(edit rng, rom_size)
  for _ in 0..1 + rng.below(max_spares) {
    address = rng.below(rom_size)
    permitted[address] = if rng.chance(0.5) { 0xff } else { u8(1 + rng.below(255)) }
    rom[address] = solution[address] ^ ((solution[address] ^ blanked[address]) & permitted[address])
  }

  Planted { puzzle: Puzzle { rom, permitted, checks }, solution }
}

fn noise_and_blanks(edit rng: random.Rng, size: Int) -> List<u8> {
  blank = [u8(0), 0xff][rng.below(2)]
  noise = [0.0, 0.2, 1.0, 1.0][rng.below(4)]
  List.filled_by(size, _ => if rng.chance(noise) { u8(rng.below(256)) } else { blank })
}

// A set, with the CPU address of each byte of its joined ROM.
pub data Mapped { board: Board, cpu_addresses: List<Int> }

pub fn cpu_addresses_of(socket: Socket, size: Int) -> List<Int> {
  List.filled_by(size, offset => socket.cpu_address + offset * socket.step)
}

// Deals `size` addresses in a row to chips of any steps, in any order. Each chip is then left out
// with the chance that's given.
pub fn random_set(edit rng: random.Rng, base: Int, size: Int, chance_of_gap: F64 = 0.0) -> Mapped {
  var mapped = Mapped { board: Board.new(), cpu_addresses: [] }
  for index, strand in random_weave(edit rng, size, size).strands {
    if index > 0 and rng.chance(chance_of_gap) { continue }
    socket = Socket { name: "u{index}.bin", cpu_address: base + strand.first, step: strand.step }
    mapped.board.add(socket, strand.span.size())
    mapped.cpu_addresses.append(cpu_addresses_of(socket, strand.span.size()))
  }

  mapped
}

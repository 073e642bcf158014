// Where the chips of a set lie. The rest of the program balances one ROM, which is their files
// joined end to end. So a byte has one address there, however a description names it, and the gaps
// between chips take no room.
import ./checks { Span }
import ./checksums
import ./ranges { Range, Step, Strand, Weave }

const max_cpu_address = 0xffff_ffff

// Every step divides this, so a chip that has an address has every fourth one up to its end.
const period = 4

// What a `chip` line says.
pub data Socket { name: Text, cpu_address: Size, step: Step }

// `span` is where the chip's file is in the ROM.
pub data Chip { socket: Socket, span: Span }

pub fn Chip.bytes(self, rom: [u8]) -> [u8] { rom[@span.start..@span.end] }

// The byte at this offset of the chip's file lies at this address.
pub spec fn Chip.location(self, offset: Int) -> Int { @socket.cpu_address + offset * @socket.step }

// Where the ROM has the chip's byte that lies at this address.
spec fn Chip.address_at(self, cpu_address: Int) -> Int? {
  distance = cpu_address - @socket.cpu_address
  if distance < 0 or distance % @socket.step != 0 { return none }
  address = @span.start + distance / @socket.step
  if address < @span.end { address } else { none }
}

pub proof fn address_matches_location(chip: Chip, address: Int, cpu_address: Int) {
  claim (chip.address_at(cpu_address) == address)
    == (chip.span.start <= address < chip.span.end
      and chip.location(address - chip.span.start) == cpu_address)
}

spec fn Chip.occupies(self, cpu_address: Int) -> Bool { @address_at(cpu_address) is not none }

spec fn Chip.has_between(self, address: Int, cpu_start: Int, cpu_end: Int) -> Bool {
  @span.start <= address < @span.end and cpu_start <= @location(address - @span.start) < cpu_end
}

fn Chip.cpu_address_of(self, address: Size) -> Int {
  @socket.cpu_address + (address - @span.start) * @socket.step
}

fn Chip.last_cpu_address(self) -> Int { @cpu_address_of(@span.end - 1) }

fn Chip.lies_at(self, cpu_address: Int) -> Bool {
  claim result == @occupies(cpu_address)

  @socket.cpu_address <= cpu_address <= @last_cpu_address()
    and (cpu_address - @socket.cpu_address) % @socket.step == 0
}

spec fn are_apart(one: Chip, other: Chip) -> Bool {
  every cpu_address: Int {
    not (one.occupies(cpu_address) and other.occupies(cpu_address))
  }
}

fn Chip.first_shared_address(self, other: Chip) -> Int? {
  claim (result is none) == are_apart(self, other)

  start = max(@socket.cpu_address, other.socket.cpu_address)
  for cpu_address in start..start + period {
    if @lies_at(cpu_address) and other.lies_at(cpu_address) { return cpu_address }
  }

  none
}

// Returns how many of the chip's bytes lie below this address.
fn Chip.count_below(self, cpu_address: Int) -> Size {
  if cpu_address <= @socket.cpu_address { return 0 }
  if cpu_address > @last_cpu_address() { return @span.size() }
  (cpu_address - @socket.cpu_address).ceil_div(@socket.step)
}

fn Chip.strand_in(self, cpu_start: Size, cpu_end: Int) -> Strand? {
  require cpu_start < cpu_end
  claim every address: Size {
    (result is some(strand) and strand.span.start <= address < strand.span.end)
      == @has_between(address, cpu_start, cpu_end)
  }

  claim every place in 0..cpu_end - cpu_start {
    @address_at(cpu_start + place)
      == if result is some(strand) { checksums.address_at(strand, place) } else { none }
  }

  start = @span.start + @count_below(cpu_start)
  end = @span.start + @count_below(cpu_end)
  if start == end { return none }
  first = @cpu_address_of(start) - cpu_start
  Strand { span: Span { start, end }, first, step: @socket.step }
}

// The chips are in the order of their lines. A ROM that's just one file has none.
pub type Board { pub readonly chips: List<Chip> = [] }
  claim every at, chip in @chips {
    chip.span.start == if at == 0 { 0 } else { @chips[at - 1].span.end }
  }
  claim every j in 0..@chips.size {
    every i in 0..j {
      @chips[i].span.end <= @chips[j].span.start and are_apart(@chips[i], @chips[j])
    }
  }

pub fn Board.new() -> Board { Board {} }

pub fn Board.is_set(self) -> Bool { not @chips.is_empty() }

pub fn Board.rom_size(self) -> Size { @chips.last()?.span.end else 0 }

pub fn Board.chip_holding(self, address: Size) -> read Chip? {
  claim (result is none) == (address >= @rom_size())
  claim if result is some(chip) { @chips.has(chip) and chip.span.has(address) }

  @chips.get(@chips.partition_point(chip => chip.span.end <= address))
}

pub fn Board.starts_chip(self, address: Size) -> Bool {
  claim result == any chip in @chips { chip.span.start == address }

  @chip_holding(address)?.span.start == address
}

pub fn Board.cpu_address_of(self, address: Size) -> Int {
  chip = @chip_holding(address) else panic("every byte of a set is on a chip")
  chip.cpu_address_of(address)
}

pub fn Board.chips_that_differ(self, one: [u8], other: [u8]) -> List<Chip> {
  require one.size >= @rom_size(), other.size >= @rom_size()

  // Replacing these chips leaves no difference, and none of them is replaced for nothing.
  claim every at in 0..@rom_size() {
    one[at] == other[at] or any chip in result { chip.span.has(at) }
  }

  claim every chip in result {
    @chips.has(chip) and any at in chip.span.start..chip.span.end { one[at] != other[at] }
  }

  @chips.filter(chip => chip.bytes(one) != chip.bytes(other))
}

pub type Misfit = too_high | shares(name: Text, cpu_address: Int)

pub fn Board.add(edit self, socket: Socket, size: Size) fails Misfit {
  require size > 0
  claim if succeeds {
    @chips.last() is some(added)
      and @chips == old @chips + [added]
      and added.socket == socket
      and added.span.size() == size
  }

  chip = Chip { socket, span: Span { start: @rom_size(), end: @rom_size() + size } }
  if chip.last_cpu_address() > max_cpu_address { fail :too_high }
  for other in @chips {
    if chip.first_shared_address(other) is some(shared) { fail :shares(other.socket.name, shared) }
  }

  @chips.push(chip)
}

// The first address of a range that lies on no chip.
pub data Gap { cpu_address: Int }

// Returns the bytes that the CPU sees from `cpu_start` up to, but not including, `cpu_end`.
pub fn Board.range_at(self, cpu_start: Size, cpu_end: Int) -> Range fails Gap {
  require cpu_start < cpu_end
  claim succeeds == every cpu_address in cpu_start..cpu_end { @is_occupied(cpu_address) }
  claim if succeeds { result.size() == cpu_end - cpu_start }

  claim if succeeds { @has_just_bytes_between(result, cpu_start, cpu_end) }
  claim if succeeds {
    every rom: List<u8> {
      if rom.size == @rom_size() {
        @is_seen_from(cpu_start, checksums.bytes_of(result, rom), rom)
      }
    }
  }

  if @first_gap(cpu_start, cpu_end) is some(cpu_address) { fail Gap { cpu_address } }

  Range.new(Weave { size: cpu_end - cpu_start, strands: @strands_in(cpu_start, cpu_end) })
}

fn Board.strands_in(self, cpu_start: Size, cpu_end: Int) -> List<Strand> {
  require cpu_start < cpu_end
  claim every address: Size {
    (any strand in result { strand.span.start <= address < strand.span.end })
      == any chip in @chips { chip.has_between(address, cpu_start, cpu_end) }
  }

  claim every rom: List<u8> {
    every chip in @chips {
      every place in 0..cpu_end - cpu_start {
        if chip.address_at(cpu_start + place) is some(address) {
          checksums.byte_at(result, rom, place) == (rom.get(address) else 0)
        }
      }
    }
  }

  var strands = List<Strand>()
  for next in @chips {
    if next.strand_in(cpu_start, cpu_end) is some(strand) { strands.push(strand) }
  }

  strands
}

spec fn Board.has_just_bytes_between(self, range: Range, cpu_start: Int, cpu_end: Int) -> Bool {
  every address: Size {
    checksums.is_in(range, address)
      == any chip in @chips { chip.has_between(address, cpu_start, cpu_end) }
  }
}

// These are the bytes that the CPU would read, if the ROM's chips were put at their addresses.
spec fn Board.is_seen_from(self, cpu_start: Int, bytes: [u8], rom: [u8]) -> Bool {
  every chip in @chips {
    every place, byte in bytes {
      if chip.address_at(cpu_start + place) is some(address) { rom.get(address) == byte }
    }
  }
}

spec fn Board.is_occupied(self, cpu_address: Int) -> Bool {
  any chip in @chips { chip.occupies(cpu_address) }
}

fn Board.first_gap(self, cpu_start: Size, cpu_end: Int) -> Int? {
  claim every cpu_address in cpu_start..(result else cpu_end) { @is_occupied(cpu_address) }
  claim if result is some(gap) { cpu_start <= gap < cpu_end and not @is_occupied(gap) }

  var end: Int = cpu_end
  for lane in 0..period { end = @lane_end(cpu_start + lane, end) }
  if end < cpu_end { end } else { none }
}

// Follows every fourth address from `start`, a chip at a time. Returns the first that's on no chip,
// or `limit` if that comes sooner.
fn Board.lane_end(self, start: Int, limit: Int) -> Int {
  claim result == limit or (start <= result < limit and not @is_occupied(result))
  claim every cpu_address in start..result {
    if (cpu_address - start) % period == 0 { @is_occupied(cpu_address) }
  }

  var at = start
  while at < limit {
    invariant start <= at and (at - start) % period == 0
    invariant every cpu_address in start..at {
      if (cpu_address - start) % period == 0 { @is_occupied(cpu_address) }
    }

    chip = @chips.first_where(chip => chip.lies_at(at)) else return at
    prove every cpu_address in at..=chip.last_cpu_address() {
      if (cpu_address - at) % period == 0 { chip.occupies(cpu_address) }
    }

    at += (chip.last_cpu_address() + 1 - at).round_up(period)
  }

  limit
}

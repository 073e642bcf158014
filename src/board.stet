// Where the chips of a set lie. The rest of the program balances one ROM, which is their files
// joined end to end. So a byte has one address there, however a description names it, and the gaps
// between chips take no room.
import ./checks { Span }
import ./ranges { Range, Step, Strand, Weave }

const max_cpu_address = 0xffff_ffff

// Every step divides this, so a chip that has an address has every fourth one up to its end.
const period = 4

// What a `chip` line says.
pub data Socket { name: Text, cpu_address: Size, step: Step }

// `span` is where the chip's file is in the ROM.
pub data Chip { socket: Socket, span: Span }

pub fn Chip.bytes(self, rom: [u8]) -> [u8] { rom[@span.start..@span.end] }

fn Chip.cpu_address_of(self, address: Size) -> Int {
  @socket.cpu_address + (address - @span.start) * @socket.step
}

fn Chip.last_cpu_address(self) -> Int { @cpu_address_of(@span.end - 1) }

fn Chip.lies_at(self, cpu_address: Int) -> Bool {
  @socket.cpu_address <= cpu_address <= @last_cpu_address()
    and (cpu_address - @socket.cpu_address) % @socket.step == 0
}

fn Chip.first_shared_address(self, other: Chip) -> Int? {
  start = max(@socket.cpu_address, other.socket.cpu_address)
  for cpu_address in start..start + period {
    if @lies_at(cpu_address) and other.lies_at(cpu_address) { return cpu_address }
  }

  none
}

// Returns how many of the chip's bytes lie below this address.
fn Chip.count_below(self, cpu_address: Int) -> Size {
  if cpu_address <= @socket.cpu_address { return 0 }
  if cpu_address > @last_cpu_address() { return @span.size() }
  (cpu_address - @socket.cpu_address).ceil_div(@socket.step)
}

fn Chip.strand_in(self, cpu_start: Size, cpu_end: Int) -> Strand? {
  start = @span.start + @count_below(cpu_start)
  end = @span.start + @count_below(cpu_end)
  if start == end { return none }
  first = @cpu_address_of(start) - cpu_start
  Strand { span: Span { start, end }, first, step: @socket.step }
}

// The chips are in the order of their lines. A ROM that's just one file has none.
pub type Board { pub readonly chips: List<Chip> = [] }

pub fn Board.new() -> Board { Board {} }

pub fn Board.is_set(self) -> Bool { not @chips.is_empty() }

pub fn Board.rom_size(self) -> Size { @chips.last()?.span.end else 0 }

pub fn Board.chip_holding(self, address: Size) -> read Chip? {
  @chips.get(@chips.partition_point(chip => chip.span.end <= address))
}

pub fn Board.starts_chip(self, address: Size) -> Bool {
  @chip_holding(address)?.span.start == address
}

pub fn Board.cpu_address_of(self, address: Size) -> Int {
  chip = @chip_holding(address) else panic("every byte of a set is on a chip")
  chip.cpu_address_of(address)
}

pub fn Board.chips_that_differ(self, one: [u8], other: [u8]) -> List<Chip> {
  @chips.filter(chip => chip.bytes(one) != chip.bytes(other))
}

pub type Misfit = too_high | shares(name: Text, cpu_address: Int)

pub fn Board.add(edit self, socket: Socket, size: Size) fails Misfit {
  require size > 0

  chip = Chip { socket, span: Span { start: @rom_size(), end: @rom_size() + size } }
  if chip.last_cpu_address() > max_cpu_address { fail :too_high }
  for other in @chips {
    if chip.first_shared_address(other) is some(shared) { fail :shares(other.socket.name, shared) }
  }

  @chips.push(chip)
}

// The first address of a range that lies on no chip.
pub data Gap { cpu_address: Int }

// Returns the bytes that the CPU sees from `cpu_start` up to, but not including, `cpu_end`.
pub fn Board.range_at(self, cpu_start: Size, cpu_end: Int) -> Range fails Gap {
  require cpu_start < cpu_end

  if @first_gap(cpu_start, cpu_end) is some(cpu_address) { fail Gap { cpu_address } }

  strands = @chips.filter_map(chip => chip.strand_in(cpu_start, cpu_end))
  if strands is [only] { return :straight(only.span) }
  :woven(Frozen.of(Weave { size: cpu_end - cpu_start, strands }))
}

fn Board.first_gap(self, cpu_start: Size, cpu_end: Int) -> Int? {
  var end: Int = cpu_end
  for lane in 0..period { end = @lane_end(cpu_start + lane, end) }
  if end < cpu_end { end } else { none }
}

// Follows every fourth address from `start`, a chip at a time. Returns the first that's on no chip,
// or `limit` if that comes sooner.
fn Board.lane_end(self, start: Int, limit: Int) -> Int {
  var at = start
  while at < limit {
    chip = @chips.first_where(chip => chip.lies_at(at)) else return at
    at += (chip.last_cpu_address() + 1 - at).round_up(period)
  }

  limit
}

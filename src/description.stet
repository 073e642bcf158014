// Reads the text that describes a ROM's checks and spare bytes. README.md gives the format.
import ./board { Board, Socket }
import ./checks { ByteOrder, Check, Crc, Expected, Finish, Formula, Span, Sum, WordSize, low_bits }
import ./ranges { Range, Step, spans_of }

// The bits of `mask` may change in each byte of the span.
pub data Spare { span: Span, mask: u8 = 0xff }

// Every span and stored value in this lies inside the ROM that it was read for.
pub data Description {
  checks: List<Check> = [],
  spares: List<Spare> = [],
  kept: List<Span> = [],
  board: Board = Board.new(),
}

pub data Mistake { line_number: Int?, message: Text }

pub data ChipLine { number: Int, socket: Socket }

// These lines are read first, since the others need the sizes of the files that these name.
pub fn chip_lines(text: Str) -> List<ChipLine> fails Mistake {
  if not text.contains("chip") { return [] }

  var found = List<ChipLine>(), names = Set<Text>()
  for index, full_line in lines_of(text) {
    if not full_line.contains("chip") { continue }
    var line = Line.new(index + 1, full_line)
    if not line.skip("chip") { continue }
    socket = line.socket()
    line.end()
    if not names.add(socket.name) { fail line.mistake("{socket.name} is already a chip's name") }
    found.push(ChipLine { number: line.number, socket })
  }

  found
}

pub fn ChipLine.place(self, size: Size, edit board: Board) fails Mistake {
  board.add(@socket, size) catch misfit {
    problem = match misfit {
      :too_high => "goes past 0xffffffff"
      :shares(other, cpu_address) => "shares 0x{cpu_address.hex(1)} with {other}"
    }

    fail Mistake { line_number: @number, message: "{@socket.name} {problem}" }
  }
}

// For a set, `board` has the chips that have been placed, and the ROM is their files joined.
pub fn parse(text: Str, rom_size: Size, board: Board = Board.new()) -> Description fails Mistake {
  require if board.is_set() { board.rom_size() == rom_size }
  claim if succeeds { result.board == board }

  memory = Memory { rom_size, board }
  var description = Description { board }, names = Set<Text>()
  for index, full_line in lines_of(text) {
    var line = Line.new(index + 1, full_line)
    match line.next_word() else continue {
      "chip" => continue
      "check" => {
        check = line.check(memory)
        if not names.add(check.name) { fail line.mistake("{check.name} is already a check's name") }
        description.checks.push(check)
      }
      "spare" => {
        spans = spans_of(line.ranges(memory))
        mask = if line.skip("mask") { u8(line.value("mask", size: 1)) } else { u8(0xff) }
        for span in spans { description.spares.push(Spare { span, mask }) }
      }
      "keep" => description.kept.extend(spans_of(line.ranges(memory)))
      word => {
        chip = if board.is_set() { "chip, " } else { "" }
        fail line.mistake("expected {chip}check, spare or keep, but found '{word}'")
      }
    }

    line.end()
  }

  if description.checks.is_empty() {
    fail Mistake { line_number: none, message: "it describes no checks" }
  }

  description
}

// `lines` alone wouldn't end a line at a bare CR, so a comment would swallow the lines after it.
fn lines_of(text: Str) -> List<Text> {
  text.replace("\r\n", "\n").replace("\r", "\n").lines().map(line => copy line)
}

// The bytes that a line can name.
type Memory { rom_size: Size, board: Board }

type Line { number: Int, words: List<Str>, at: Size = 0 }

fn Line.new(number: Int, text: Str) -> Line {
  (content, _) = text.cut('#')
  Line { number, words: content.words().list() }
}

fn Line.mistake(self, message: Str) -> Mistake { Mistake { line_number: @number, message } }

fn Line.next_word(edit self) -> Text? {
  word: Text = try @words.get(@at)
  @at += 1
  word
}

fn Line.word(edit self, wanted: Str) -> Text {
  @next_word() else fail @mistake("expected {wanted}, but the line ends")
}

fn Line.skip(edit self, word: Str) -> Bool {
  is_next = @words.get(@at) == word
  if is_next { @at += 1 }
  is_next
}

fn Line.end(edit self) {
  if @next_word() is some(word) { fail @mistake("'{word}' wasn't expected here") }
}

fn Line.parse_number(self, word: Str) -> Size {
  lower = word.lower_ascii()
  (digits, radix) = if lower.starts_with("0x") { (lower[2..], 16) } else { (lower[..], 10) }
  if digits.parse_digits(radix) is some(parsed) and Size.of(parsed) is some(size) { return size }
  fail @mistake("expected a number such as 255 or 0xff, but found '{word}'")
}

// Reads the number after a keyword, which has to fit in `size` bytes.
fn Line.value(edit self, keyword: Str, size: WordSize) -> u32 {
  word = @word("a number after {keyword}")
  value = @parse_number(word)
  if value > low_bits(8 * size) {
    fail @mistake("{keyword} {word} doesn't fit in {8 * size} bits")
  }

  u32(value)
}

// `owner` is what has the name, and `wanted` is what to ask for if the line ends.
fn Line.name(edit self, owner: Str, wanted: Str) -> Text {
  name = @word(wanted)
  if not name.bytes.all(c => c.is_letter() or c.is_digit() or c is '_' | '-' | '.') {
    fail @mistake("{owner}'s name can only have ASCII letters, digits, '_', '-' and '.'")
  }

  name
}

fn Line.socket(edit self) -> Socket {
  name = @name(owner: "a chip", wanted: "a chip's file")
  if not (name[0].is_letter() or name[0].is_digit()) {
    fail @mistake("a chip's name has to begin with a letter or a digit")
  }

  if not @skip("at") { fail @mistake("expected at ADDRESS after {name}") }
  address_word = @word("an address after at")
  cpu_address = @parse_number(address_word)
  if not @skip("step") { return Socket { name, cpu_address, step: 1 } }

  word = @word("a number after step")
  step = Step.of(@parse_number(word))
    else fail @mistake("expected a step of 1, 2 or 4, but found '{word}'")
  Socket { name, cpu_address, step }
}

// Separates any chip's name from the numbers that follow it.
fn Memory.cut_name(self, word: Str) -> (Str?, Str) {
  if @board.is_set() and word.cut(':') is (name, some(numbers)) { return (name, numbers) }
  (none, word)
}

fn Memory.looks_like_range(self, word: Str) -> Bool {
  word[0].is_digit() or @cut_name(word).0 is not none
}

fn Line.range(edit self, memory: Memory) -> Range {
  word = @word("an address or a range")
  (name, numbers) = memory.cut_name(word)
  (from, to) = numbers.cut('-')
  if from.is_empty() or to == "" {
    fail @mistake("write a range without spaces, as in 0x10-0x1f")
  }

  first = @parse_number(from)
  last = @parse_number(to else from)
  if last < first { fail @mistake("{word} runs backward") }
  memory.find(name, first, last) catch absent { fail @mistake("{word} {absent.reason}") }
}

fn Line.ranges(edit self, memory: Memory) -> List<Range> {
  var ranges: List<Range> = [@range(memory)]
  while @words.get(@at) is some(word) and memory.looks_like_range(word) {
    ranges.push(@range(memory))
  }

  ranges
}

fn Line.stored_range(edit self, size: WordSize, memory: Memory) -> Range {
  word = @word("an address after at")
  (name, number) = memory.cut_name(word)
  first = @parse_number(number)
  memory.find(name, first, first + size - 1) catch absent {
    fail @mistake("the value at {word} {absent.reason}")
  }
}

type Absent { reason: Text }

// `first` and `last` are offsets if a chip is named, and otherwise addresses.
fn Memory.find(self, name: Str?, first: Size, last: Int) -> Range fails Absent {
  claim if succeeds and name is some(wanted) {
    result is :straight(span) and any chip in @board.chips {
      chip.socket.name == wanted
        and span.start - chip.span.start == first
        and span.size() == last - first + 1
        and span.end <= chip.span.end
    }
  }

  if name is some(wanted) {
    chip = @board.chips.first_where(chip => chip.socket.name == wanted)
      else fail Absent { reason: "names '{wanted}', which no chip line gives" }
    if last >= chip.span.size() { fail past_the_end(wanted, chip.span.size()) }
    return :straight(Span { start: chip.span.start + first, end: chip.span.start + last + 1 })
  }

  if @board.is_set() {
    return @board.range_at(first, last + 1) catch gap {
      fail Absent { reason: "has 0x{gap.cpu_address.hex(1)}, which lies on no chip" }
    }
  }

  if last >= @rom_size { fail past_the_end("the ROM", @rom_size) }
  :straight(Span { start: first, end: last + 1 })
}

fn past_the_end(file: Str, size: Size) -> Absent {
  Absent { reason: "goes past the end of {file}, which has {size.with_noun("byte", "bytes")}" }
}

type Family = sum | xor | crc

// The words that may follow a check's kind, in any order.
table Clause | family: Family? {
  over       | none
  equals     | none
  at         | none
  init       | none
  big        | none
  little     | none
  words      | :sum
  negated    | :sum
  inverted   | :sum
  poly       | :crc
  reflected  | :crc
  xorout     | :crc
}

const exclusive_clauses: List<(Clause, Clause)> = [
  (:equals, :at),
  (:big, :little),
  (:negated, :inverted),
]

fn Line.kind(edit self) -> (Family, WordSize) {
  word = @word("a kind of check")
  for family in Family.all {
    for size in 1..=4 {
      if word == "{family.name}{8 * size}" { return (family, size) }
    }
  }

  fail @mistake("expected sum, xor or crc with 8, 16, 24 or 32, as in sum16, but found '{word}'")
}

fn Line.clause(edit self, family: Family, earlier: [Clause]) -> Clause? {
  word = try @next_word()
  clause = Clause.from_name(word) else fail @mistake("'{word}' wasn't expected here")
  if clause.family is some(only) and only != family {
    fail @mistake("{word} only applies to a {only.name}")
  }

  if earlier.has(clause) { fail @mistake("{word} is given twice") }
  for (a, b) in exclusive_clauses {
    if (clause == a and earlier.has(b)) or (clause == b and earlier.has(a)) {
      fail @mistake("a check can't have both {a.name} and {b.name}")
    }
  }

  clause
}

fn Line.check(edit self, memory: Memory) -> Check {
  name = @name(owner: "a check", wanted: "a check's name")
  (family, size) = @kind()
  var given = List<Clause>(), ranges = List<Range>(), expected: Expected? = none
  var order = ByteOrder.big, init = u32(0), sum = Sum {}, crc = Crc { poly: 0 }
  while @clause(family, given) is some(clause) {
    given.push(clause)
    match clause {
      :over => ranges = @ranges(memory)
      :equals => expected = Expected.constant(@value("equals", size))
      :at => expected = Expected.stored(@stored_range(size, memory))
      :init => init = @value("init", size)
      :big => order = :big
      :little => order = :little
      :words => sum.word_size = size
      :negated => sum.finish = :negated
      :inverted => sum.finish = :inverted
      :poly => crc.poly = @value("poly", size)
      :reflected => crc.is_reflected = true
      :xorout => crc.xor_out = @value("xorout", size)
    }
  }

  if ranges.is_empty() {
    fail @mistake("{name} needs over, with the ranges that it reads")
  }

  if family == :crc and not given.has(:poly) { fail @mistake("{name} needs a poly") }
  check = Check {
    name,
    formula: match family {
      :sum => Formula.sum(sum)
      :xor => :xor
      :crc => :crc(crc)
    },
    size,
    ranges,
    expected: expected else fail @mistake("{name} needs either equals VALUE or at ADDRESS"),
    order,
    init,
  }

  if check.ranges.any(range => range.size() % check.word_size() != 0) {
    fail @mistake("each range of {name} has to hold whole words of {size} bytes")
  }

  check
}

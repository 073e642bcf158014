// Reads the text that describes a ROM's checks and spare bytes. README.md gives the format.
import ./checks { ByteOrder, Check, Crc, Expected, Finish, Formula, Span, Sum, WordSize, low_bits }
import ./ranges { Range }

// The bits of `mask` may change in each byte of the span.
pub data Spare { span: Span, mask: u8 = 0xff }

// Every span and stored value in this lies inside the ROM that it was read for.
pub data Description { checks: List<Check> = [], spares: List<Spare> = [], kept: List<Span> = [] }

pub data Mistake { line_number: Int?, message: Text }

pub fn parse(text: Str, rom_size: Size) -> Description fails Mistake {
  var description = Description {}, names = Set<Text>()
  for index, full_line in lines_of(text) {
    (content, _) = full_line.cut('#')
    var line = Line { number: index + 1, words: content.words().list(), rom_size }
    match line.next_word() else continue {
      "check" => {
        check = line.check()
        if not names.add(check.name) { fail line.mistake("{check.name} is already a check's name") }
        description.checks.push(check)
      }
      "spare" => {
        spans = line.spans()
        mask = if line.skip("mask") { u8(line.value("mask", size: 1)) } else { u8(0xff) }
        for span in spans { description.spares.push(Spare { span, mask }) }
      }
      "keep" => description.kept.extend(line.spans())
      word => fail line.mistake("expected check, spare or keep, but found '{word}'")
    }

    if line.next_word() is some(word) { fail line.mistake("'{word}' wasn't expected here") }
  }

  if description.checks.is_empty() {
    fail Mistake { line_number: none, message: "it describes no checks" }
  }

  description
}

// `lines` alone wouldn't end a line at a bare CR, so a comment would swallow the lines after it.
fn lines_of(text: Str) -> List<Text> {
  text.replace("\r\n", "\n").replace("\r", "\n").lines().map(line => copy line)
}

type Line { number: Int, words: List<Str>, rom_size: Size, at: Size = 0 }

fn Line.mistake(self, message: Str) -> Mistake { Mistake { line_number: @number, message } }

fn Line.next_word(edit self) -> Text? {
  word: Text = try @words.get(@at)
  @at += 1
  word
}

fn Line.word(edit self, wanted: Str) -> Text {
  @next_word() else fail @mistake("expected {wanted}, but the line ends")
}

fn Line.skip(edit self, word: Str) -> Bool {
  is_next = @words.get(@at) == word
  if is_next { @at += 1 }
  is_next
}

fn Line.parse_number(self, word: Str) -> Size {
  lower = word.lower_ascii()
  (digits, radix) = if lower.starts_with("0x") { (lower[2..], 16) } else { (lower[..], 10) }
  if digits.parse_digits(radix) is some(parsed) and Size.of(parsed) is some(size) { return size }
  fail @mistake("expected a number such as 255 or 0xff, but found '{word}'")
}

// Reads the number after a keyword, which has to fit in `size` bytes.
fn Line.value(edit self, keyword: Str, size: WordSize) -> u32 {
  word = @word("a number after {keyword}")
  value = @parse_number(word)
  if value > low_bits(8 * size) {
    fail @mistake("{keyword} {word} doesn't fit in {8 * size} bits")
  }

  u32(value)
}

fn Line.span(edit self) -> Span {
  word = @word("an address or a range")
  (from, to) = word.cut('-')
  if from.is_empty() or to == "" {
    fail @mistake("write a range without spaces, as in 0x10-0x1f")
  }

  first = @parse_number(from)
  last = @parse_number(to else from)
  if last < first { fail @mistake("{word} runs backward") }
  if last >= @rom_size { fail @outside(word) }
  Span { start: first, end: last + 1 }
}

fn Line.spans(edit self) -> List<Span> {
  var spans: List<Span> = [@span()]
  while @words.get(@at) is some(word) and word[0].is_digit() { spans.push(@span()) }
  spans
}

fn Line.stored_range(edit self, size: WordSize) -> Range {
  word = @word("an address after at")
  address = @parse_number(word)
  if address > @rom_size - size { fail @outside("the value at {word}") }
  :straight(Span { start: address, end: address + size })
}

fn Line.outside(self, what: Str) -> Mistake {
  @mistake("{what} goes past the end of the ROM, which has {@rom_size.with_noun("byte", "bytes")}")
}

type Family = sum | xor | crc

// The words that may follow a check's kind, in any order.
table Clause | family: Family? {
  over       | none
  equals     | none
  at         | none
  init       | none
  big        | none
  little     | none
  words      | :sum
  negated    | :sum
  inverted   | :sum
  poly       | :crc
  reflected  | :crc
  xorout     | :crc
}

const exclusive_clauses: List<(Clause, Clause)> = [
  (:equals, :at),
  (:big, :little),
  (:negated, :inverted),
]

fn Line.kind(edit self) -> (Family, WordSize) {
  word = @word("a kind of check")
  for family in Family.all {
    for size in 1..=4 {
      if word == "{family.name}{8 * size}" { return (family, size) }
    }
  }

  fail @mistake("expected sum, xor or crc with 8, 16, 24 or 32, as in sum16, but found '{word}'")
}

fn Line.clause(edit self, family: Family, earlier: [Clause]) -> Clause? {
  word = try @next_word()
  clause = Clause.from_name(word) else fail @mistake("'{word}' wasn't expected here")
  if clause.family is some(only) and only != family {
    fail @mistake("{word} only applies to a {only.name}")
  }

  if earlier.has(clause) { fail @mistake("{word} is given twice") }
  for (a, b) in exclusive_clauses {
    if (clause == a and earlier.has(b)) or (clause == b and earlier.has(a)) {
      fail @mistake("a check can't have both {a.name} and {b.name}")
    }
  }

  clause
}

fn Line.check(edit self) -> Check {
  name = @word("a check's name")
  if not name.bytes.all(c => c.is_letter() or c.is_digit() or c is '_' | '-' | '.') {
    fail @mistake("a check's name can only have ASCII letters, digits, '_', '-' and '.'")
  }

  (family, size) = @kind()
  var given = List<Clause>(), spans = List<Span>(), expected: Expected? = none
  var order = ByteOrder.big, init = u32(0), sum = Sum {}, crc = Crc { poly: 0 }
  while @clause(family, given) is some(clause) {
    given.push(clause)
    match clause {
      :over => spans = @spans()
      :equals => expected = Expected.constant(@value("equals", size))
      :at => expected = Expected.stored(@stored_range(size))
      :init => init = @value("init", size)
      :big => order = :big
      :little => order = :little
      :words => sum.word_size = size
      :negated => sum.finish = :negated
      :inverted => sum.finish = :inverted
      :poly => crc.poly = @value("poly", size)
      :reflected => crc.is_reflected = true
      :xorout => crc.xor_out = @value("xorout", size)
    }
  }

  if spans.is_empty() {
    fail @mistake("{name} needs over, with the ranges that it reads")
  }

  if family == :crc and not given.has(:poly) { fail @mistake("{name} needs a poly") }
  check = Check {
    name,
    formula: match family {
      :sum => Formula.sum(sum)
      :xor => :xor
      :crc => :crc(crc)
    },
    size,
    ranges: spans.map(span => Range.straight(span)),
    expected: expected else fail @mistake("{name} needs either equals VALUE or at ADDRESS"),
    order,
    init,
  }

  if check.ranges.any(range => range.size() % check.word_size() != 0) {
    fail @mistake("each range of {name} has to hold whole words of {size} bytes")
  }

  check
}

import random
import ./helpers { board_for }
import ./model { straight }

const sample = """
  # Every part of the format.
  check boot sum16 over 0-0xff 0x180-0X1FF at 0x1fe little words negated init 7
  check odd  xor8  equals 0x5a over 0x20   # clauses come in any order

  check all  crc16 over 0-511 equals 0 poly 0x8005 init 0xffff reflected xorout 1 big
  spare 0x100-0x10f 0x120
  spare 0x130 mask 0x0f
  keep 0x104-0x105
  """

fn span(start: Size, end: Size) -> Span { Span { start, end } }

test "reads every part of the format" {
  description = parse(sample, 512)
  expect description.checks == [
    Check {
      name: "boot",
      formula: :sum(Sum { word_size: 2, finish: :negated }),
      size: 2,
      ranges: [straight(0, 0x100), straight(0x180, 0x200)],
      expected: :stored(straight(0x1fe, 0x200)),
      order: :little,
      init: 7,
    },
    Check {
      name: "odd",
      formula: :xor,
      size: 1,
      ranges: [straight(32, 33)],
      expected: :constant(0x5a),
    },
    Check {
      name: "all",
      formula: :crc(Crc { poly: 0x8005, is_reflected: true, xor_out: 1 }),
      size: 2,
      ranges: [straight(0, 512)],
      expected: :constant(0),
      init: 0xffff,
    },
  ]

  expect description.spares == [
    Spare { span: span(0x100, 0x110) },
    Spare { span: span(0x120, 0x121) },
    Spare { span: span(0x130, 0x131), mask: 0x0f },
  ]

  expect description.kept == [span(0x104, 0x106)]
}

// Writes a check as README.md says to, with its clauses in any order.
fn line_for(check: Check, edit rng: random.Rng) -> Text {
  ranges = check.ranges.map(range => {
    addresses = model.addresses_of(range)
    "{addresses[0]}-0x{addresses[addresses.size - 1].hex(1)}"
  })

  var clauses: List<Text> = ["over {ranges.join(" ")}", "init {check.init}"]
  if check.order == :little or rng.chance(0.5) { clauses.push(check.order.name) }
  clauses.push(match check.expected {
    :constant(value) => "equals 0x{value.hex(1)}"
    :stored(range) => "at {model.addresses_of(range)[0]}"
  })

  family = match check.formula {
    :sum(sum) => {
      if sum.word_size > 1 { clauses.push("words") }
      if sum.finish != :plain { clauses.push(sum.finish.name) }
      "sum"
    }
    :xor => "xor"
    :crc(crc) => {
      clauses.extend(["poly {crc.poly}", "xorout {crc.xor_out}"])
      if crc.is_reflected { clauses.push("reflected") }
      "crc"
    }
  }

  rng.shuffle(edit clauses)
  "check {check.name} {family}{8 * check.size} {clauses.join(" ")}"
}

// The proofs start from what's read here, so a misread clause would pass them all.
test "every kind of check reads back as it was written" (seed: u32) {
  var rng = random.new(seed), lines = List<Text>()
  written = List.filled_by(8, i => model.random_check(edit rng, "c{i}", 512, max_size: 4))
  for check in written { lines.push(line_for(check, edit rng)) }
  expect parse(lines.join("\n"), 512) == Description { checks: written }
}

// A line that's lost is worse than one that's refused, since it may be a check or a `keep`.
test "every line is read, however it ends and whatever comments it has" (seed: u32) {
  var rng = random.new(seed), written = Description {}, text = ""
  for index in 0..12 {
    start = rng.below(512)
    bytes = span(start, start + 1 + rng.below(512 - start))
    range = "{bytes.start}-{bytes.end - 1}"
    match if index == 0 { 0 } else { rng.below(4) } {
      0 => {
        check = model.random_check(edit rng, "c{index}", 512, max_size: 4)
        written.checks.push(check)
        text.add(line_for(check, edit rng))
      }
      1 => {
        mask = u8(rng.below(256))
        written.spares.push(Spare { span: bytes, mask })
        text.add("\tspare {range} mask {mask}")
      }
      2 => {
        written.kept.push(bytes)
        text.add("keep\t{range}")
      }
      else => {}
    }

    text.add(["", " ", "#", " # keep 1 # café"][rng.below(4)])
    text.add(["\n", "\r\n", "\r"][rng.below(3)])
  }

  expect parse(text, 512) == written
}

test "a mistake has the number of its line, however the lines end" {
  ending = each("\n", "\r\n", "\r")
  expect parse("spare 0 # one{ending}{ending}oops{ending}", 16) fails Mistake { line_number: 3, .. }
}

test "accepts a file from a Windows editor" {
  expect parse("\u{feff}" + sample.replace("\n", "\r\n"), 512) == parse(sample, 512)
}

fn complaint(line: Str) -> Text {
  _ = parse("check first sum8 over 0 equals 0\n{line}", 16) catch mistake {
    expect mistake.line_number == 2
    return mistake.message
  }

  "accepted"
}

test complaint {
  "free 1"                               => "expected check, spare or keep, but found 'free'"
  "spare"                                => "expected an address or a range, but the line ends"
  "spare 15"                             => "accepted"
  "spare 0-16"                           => "0-16 goes past the end of the ROM, which has 16 bytes"
  "spare 5-4"                            => "5-4 runs backward"
  "spare 4- 5"                           => "write a range without spaces, as in 0x10-0x1f"
  "spare 4 - 5"                          => "'-' wasn't expected here"
  "spare 0x"                             => "expected a number such as 255 or 0xff, but found '0x'"
  "spare 1 mask 256"                     => "mask 256 doesn't fit in 8 bits"
  "keep 1 mask 3"                        => "'mask' wasn't expected here"
  "check first xor8 over 0 equals 0"     => "first is already a check's name"
  "check a/b"                            => "a check's name can only have ASCII letters, digits, '_', '-' and '.'"
  "check a sum12"                        => "expected sum, xor or crc with 8, 16, 24 or 32, as in sum16, but found 'sum12'"
  "check a sum8 equals 0"                => "a needs over, with the ranges that it reads"
  "check a sum8 over 0"                  => "a needs either equals VALUE or at ADDRESS"
  "check a sum8 over 0 at 1 equals 0"    => "a check can't have both equals and at"
  "check a sum8 over 0 over 1"           => "over is given twice"
  "check a sum16 over 0 at 14"           => "accepted"
  "check a sum16 over 0 at 15"           => "the value at 15 goes past the end of the ROM, which has 16 bytes"
  "check a sum16 over 0 equals 0x10000"  => "equals 0x10000 doesn't fit in 16 bits"
  "check a xor16 over 0-2 equals 0"      => "each range of a has to hold whole words of 2 bytes"
  "check a xor8 over 0 equals 0 negated" => "negated only applies to a sum"
  "check a crc8 over 0 equals 0"         => "a needs a poly"
}

test "a description with no checks is refused, since any ROM would pass it" {
  expect parse("spare 0\n", 16) fails Mistake { line_number: none, .. }
}

test "damaged text is refused, or names only bytes that the ROM has" (position: u16, byte: u8) {
  var text = copy sample.bytes
  text[Int(position) % text.size] = byte
  description = parse(text.utf8_lossy(), 512) catch _ { return }
  expect description.checks.all(check => check.footprint().all(read => read.end <= 512))
  expect description.spares.all(spare => spare.span.end <= 512)
  expect description.kept.all(kept => kept.end <= 512)
}

// Every chip has four bytes.
fn parse_set(text: Str) -> Description {
  board = board_for(text, _ => 4)
  parse(text, board.rom_size(), board)
}

const set_sample = """
  chip odd.bin at 0x101 step 2  # This is 0 to 3 in the joined ROM.
  check both sum16 words over 0x105-0x10a 720-30:1-2 at:2-3 at 0x107
  check half sum16 over at:0 at at:1
  \tchip at at 256 step 0x2
  spare 0x102-0x104 odd.bin:3 mask 1
  keep 720-30:0x0-0x3 0x100
  chip 720-30 at 0x108
  # chip unused at 0
  """

test "reads a set, whose chip lines may come anywhere" {
  set = parse_set(each("", "\u{feff}") + set_sample.replace("\n", each("\n", "\r\n", "\r")))
  expect set.board.chips.map(chip => chip.socket) == [
    Socket { name: "odd.bin", cpu_address: 0x101, step: 2 },
    Socket { name: "at", cpu_address: 0x100, step: 2 },
    Socket { name: "720-30", cpu_address: 0x108, step: 1 },
  ]

  [both, half] = set.checks else panic("there are two checks")
  expect both.ranges.flat_map(model.addresses_of) == [2, 7, 3, 8, 9, 10, 9, 10, 6, 7]
  expect both.expected is :stored(stored) and model.addresses_of(stored) == [3, 8]
  expect half.ranges == [straight(4, 5)] and half.expected == :stored(straight(5, 7))
  expect set.spares == [span(1, 2), span(5, 7), span(3, 4)].map(at => Spare { span: at, mask: 1 })
  expect set.kept == [span(8, 12), span(4, 5)]
}

test "the word chip alone doesn't make a set" {
  expect chip_lines("check chip sum8 over 0 equals 0 # chip a at 0\nchips a at 0").is_empty()
}

fn set_complaint(line: Str) -> Text {
  text = "chip a at 0x10\nchip b at 0x14 step 2\n{line}\ncheck last sum8 over a:0 equals 0"
  _ = parse_set(text) catch mistake {
    expect mistake.line_number == 3
    return mistake.message
  }

  "accepted"
}

test set_complaint {
  "chips c at 0"                    => "expected chip, check, spare or keep, but found 'chips'"
  "chip"                            => "expected a chip's file, but the line ends"
  "chip c/d at 0"                   => "a chip's name can only have ASCII letters, digits, '_', '-' and '.'"
  "chip .. at 0"                    => "a chip's name has to begin with a letter or a digit"
  "chip c 0"                        => "expected at ADDRESS after c"
  "chip c at"                       => "expected an address after at, but the line ends"
  "chip c at 0 step 3"              => "expected a step of 1, 2 or 4, but found '3'"
  "chip c at 0 step 1 step 1"       => "'step' wasn't expected here"
  "chip a at 0"                     => "a is already a chip's name"
  "chip c at 0x15 step 4"           => "accepted"
  "chip c at 0x19"                  => "c shares 0x1a with b"
  "chip c at 0xfffffffd"            => "c goes past 0xffffffff"
  "chip c at 0x100000000000000"     => "c goes past 0xffffffff"
  "spare 0x10-0x14"                 => "accepted"
  "spare 0x10-0x1a"                 => "0x10-0x1a has 0x15, which lies on no chip"
  "keep 0-0x100000000000000"        => "0-0x100000000000000 has 0x0, which lies on no chip"
  "keep b:0-4"                      => "b:0-4 goes past the end of b, which has 4 bytes"
  "keep b:0 c:0"                    => "c:0 names 'c', which no chip line gives"
  "keep b:2-1"                      => "b:2-1 runs backward"
  "keep b: 1"                       => "write a range without spaces, as in 0x10-0x1f"
  "keep b:0-b:1"                    => "expected a number such as 255 or 0xff, but found 'b:1'"
  "check c sum16 over a:0 at 0x14"  => "the value at 0x14 has 0x15, which lies on no chip"
  "check c sum16 over a:0 at a:3"   => "the value at a:3 goes past the end of a, which has 4 bytes"
  "check c xor16 over 16-20 at a:0" => "each range of c has to hold whole words of 2 bytes"
}

test "a damaged set is refused, or names only bytes that its chips have" (position: u16, byte: u8) {
  var text = copy set_sample.bytes
  text[Int(position) % text.size] = byte
  set = parse_set(text.utf8_lossy()) catch _ { return }
  spans = set.checks.flat_map(check => check.footprint()) + set.spares.map(spare => spare.span)
  expect (spans + set.kept).all(named => named.end <= set.board.rom_size())
}

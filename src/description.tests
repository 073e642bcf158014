import random
import ./model { straight }

const sample = """
  # Every part of the format.
  check boot sum16 over 0-0xff 0x180-0X1FF at 0x1fe little words negated init 7
  check odd  xor8  equals 0x5a over 0x20   # clauses come in any order

  check all  crc16 over 0-511 equals 0 poly 0x8005 init 0xffff reflected xorout 1 big
  spare 0x100-0x10f 0x120
  spare 0x130 mask 0x0f
  keep 0x104-0x105
  """

fn span(start: Size, end: Size) -> Span { Span { start, end } }

test "reads every part of the format" {
  description = parse(sample, 512)
  expect description.checks == [
    Check {
      name: "boot",
      formula: :sum(Sum { word_size: 2, finish: :negated }),
      size: 2,
      ranges: [straight(0, 0x100), straight(0x180, 0x200)],
      expected: :stored(straight(0x1fe, 0x200)),
      order: :little,
      init: 7,
    },
    Check {
      name: "odd",
      formula: :xor,
      size: 1,
      ranges: [straight(32, 33)],
      expected: :constant(0x5a),
    },
    Check {
      name: "all",
      formula: :crc(Crc { poly: 0x8005, is_reflected: true, xor_out: 1 }),
      size: 2,
      ranges: [straight(0, 512)],
      expected: :constant(0),
      init: 0xffff,
    },
  ]

  expect description.spares == [
    Spare { span: span(0x100, 0x110) },
    Spare { span: span(0x120, 0x121) },
    Spare { span: span(0x130, 0x131), mask: 0x0f },
  ]

  expect description.kept == [span(0x104, 0x106)]
}

// Writes a check as README.md says to, with its clauses in any order.
fn line_for(check: Check, edit rng: random.Rng) -> Text {
  ranges = check.ranges.map(range => {
    addresses = model.addresses_of(range)
    "{addresses[0]}-0x{addresses[addresses.size - 1].hex(1)}"
  })

  var clauses: List<Text> = ["over {ranges.join(" ")}", "init {check.init}"]
  if check.order == :little or rng.chance(0.5) { clauses.push(check.order.name) }
  clauses.push(match check.expected {
    :constant(value) => "equals 0x{value.hex(1)}"
    :stored(range) => "at {model.addresses_of(range)[0]}"
  })

  family = match check.formula {
    :sum(sum) => {
      if sum.word_size > 1 { clauses.push("words") }
      if sum.finish != :plain { clauses.push(sum.finish.name) }
      "sum"
    }
    :xor => "xor"
    :crc(crc) => {
      clauses.extend(["poly {crc.poly}", "xorout {crc.xor_out}"])
      if crc.is_reflected { clauses.push("reflected") }
      "crc"
    }
  }

  rng.shuffle(edit clauses)
  "check {check.name} {family}{8 * check.size} {clauses.join(" ")}"
}

// The proofs start from what's read here, so a misread clause would pass them all.
test "every kind of check reads back as it was written" (seed: u32) {
  var rng = random.new(seed), lines = List<Text>()
  written = List.filled_by(8, i => model.random_check(edit rng, "c{i}", 512, max_size: 4))
  for check in written { lines.push(line_for(check, edit rng)) }
  expect parse(lines.join("\n"), 512) == Description { checks: written }
}

// A line that's lost is worse than one that's refused, since it may be a check or a `keep`.
test "every line is read, however it ends and whatever comments it has" (seed: u32) {
  var rng = random.new(seed), written = Description {}, text = ""
  for index in 0..12 {
    start = rng.below(512)
    bytes = span(start, start + 1 + rng.below(512 - start))
    range = "{bytes.start}-{bytes.end - 1}"
    match if index == 0 { 0 } else { rng.below(4) } {
      0 => {
        check = model.random_check(edit rng, "c{index}", 512, max_size: 4)
        written.checks.push(check)
        text.add(line_for(check, edit rng))
      }
      1 => {
        mask = u8(rng.below(256))
        written.spares.push(Spare { span: bytes, mask })
        text.add("\tspare {range} mask {mask}")
      }
      2 => {
        written.kept.push(bytes)
        text.add("keep\t{range}")
      }
      else => {}
    }

    text.add(["", " ", "#", " # keep 1 # café"][rng.below(4)])
    text.add(["\n", "\r\n", "\r"][rng.below(3)])
  }

  expect parse(text, 512) == written
}

test "a mistake has the number of its line, however the lines end" {
  ending = each("\n", "\r\n", "\r")
  expect parse("spare 0 # one{ending}{ending}oops{ending}", 16) fails Mistake { line_number: 3, .. }
}

test "accepts a file from a Windows editor" {
  expect parse("\u{feff}" + sample.replace("\n", "\r\n"), 512) == parse(sample, 512)
}

fn complaint(line: Str) -> Text {
  _ = parse("check first sum8 over 0 equals 0\n{line}", 16) catch mistake {
    expect mistake.line_number == 2
    return mistake.message
  }

  "accepted"
}

test complaint {
  "free 1"                               => "expected check, spare or keep, but found 'free'"
  "spare"                                => "expected an address or a range, but the line ends"
  "spare 15"                             => "accepted"
  "spare 0-16"                           => "0-16 goes past the end of the ROM, which has 16 bytes"
  "spare 5-4"                            => "5-4 runs backward"
  "spare 4- 5"                           => "write a range without spaces, as in 0x10-0x1f"
  "spare 4 - 5"                          => "'-' wasn't expected here"
  "spare 0x"                             => "expected a number such as 255 or 0xff, but found '0x'"
  "spare 1 mask 256"                     => "mask 256 doesn't fit in 8 bits"
  "keep 1 mask 3"                        => "'mask' wasn't expected here"
  "check first xor8 over 0 equals 0"     => "first is already a check's name"
  "check a/b"                            => "a check's name can only have ASCII letters, digits, '_', '-' and '.'"
  "check a sum12"                        => "expected sum, xor or crc with 8, 16, 24 or 32, as in sum16, but found 'sum12'"
  "check a sum8 equals 0"                => "a needs over, with the ranges that it reads"
  "check a sum8 over 0"                  => "a needs either equals VALUE or at ADDRESS"
  "check a sum8 over 0 at 1 equals 0"    => "a check can't have both equals and at"
  "check a sum8 over 0 over 1"           => "over is given twice"
  "check a sum16 over 0 at 14"           => "accepted"
  "check a sum16 over 0 at 15"           => "the value at 15 goes past the end of the ROM, which has 16 bytes"
  "check a sum16 over 0 equals 0x10000"  => "equals 0x10000 doesn't fit in 16 bits"
  "check a xor16 over 0-2 equals 0"      => "each range of a has to hold whole words of 2 bytes"
  "check a xor8 over 0 equals 0 negated" => "negated only applies to a sum"
  "check a crc8 over 0 equals 0"         => "a needs a poly"
}

test "a description with no checks is refused, since any ROM would pass it" {
  expect parse("spare 0\n", 16) fails Mistake { line_number: none, .. }
}

test "damaged text is refused, or names only bytes that the ROM has" (position: u16, byte: u8) {
  var text = copy sample.bytes
  text[Int(position) % text.size] = byte
  description = parse(text.utf8_lossy(), 512) catch _ { return }
  expect description.checks.all(check => check.footprint().all(read => read.end <= 512))
  expect description.spares.all(spare => spare.span.end <= 512)
  expect description.kept.all(kept => kept.end <= 512)
}

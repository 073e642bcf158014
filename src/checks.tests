import random
import ./model

fn value_of(bytes: [u8], formula: Formula, size: WordSize, init: u32 = 0) -> u32 {
  ranges: List<Range> = [model.straight(0, bytes.size)]
  Check { name: "test", formula, size, ranges, expected: :constant(0), init }.computed_value(bytes)
}

test "sums and XORs, worked by hand" {
  bytes: List<u8> = [0xf0, 0x20, 0x31, 0x04]
  expect value_of(bytes, :sum(Sum {}), 1) == 0x45
  expect value_of(bytes, :sum(Sum {}), 2) == 0x0145
  expect value_of(bytes, :sum(Sum { finish: :negated }), 2) == 0xfebb
  expect value_of(bytes, :sum(Sum { finish: :inverted }), 2) == 0xfeba
  expect value_of(bytes, :sum(Sum { word_size: 2 }), 2) == 0x2124
  expect value_of(bytes, :xor, 1) == 0xe5
  expect value_of(bytes, :xor, 2, init: 0xff00) == 0x3e24
}

// These are published values, each for the text "123456789".
table Catalog | size: WordSize | poly: u32 | init: u32 | reflected: Bool | xor_out: u32
    | value: u32 {
  smbus   | 1 | 0x07       | 0          | false | 0          | 0xf4
  ccitt   | 2 | 0x1021     | 0xffff     | false | 0          | 0x29b1
  modbus  | 2 | 0x8005     | 0xffff     | true  | 0          | 0x4b37
  riello  | 2 | 0x1021     | 0xb2aa     | true  | 0          | 0x63d0
  openpgp | 3 | 0x864cfb   | 0xb704ce   | false | 0          | 0x21cf02
  zip     | 4 | 0x04c11db7 | 0xffffffff | true  | 0xffffffff | 0xcbf43926
  bzip2   | 4 | 0x04c11db7 | 0xffffffff | false | 0xffffffff | 0xfc891918
}

test "well-known CRCs have their published values" {
  entry = each(Catalog.all)
  parameters = Crc { poly: entry.poly, is_reflected: entry.reflected, xor_out: entry.xor_out }
  expect value_of("123456789", :crc(parameters), entry.size, entry.init) == entry.value
}

test "a stored value is read in the check's byte order" {
  rom: List<u8> = [0xff, 0x03, 0x01, 0x02, 0x01]
  ranges: List<Range> = [model.straight(0, 2)]
  check = Check {
    name: "test",
    formula: :sum(Sum {}),
    size: 2,
    ranges,
    expected: :stored(model.straight(2, 4)),
  }

  expect check.passes(rom)
  expect not Check { ..check, order: :little }.passes(rom)
  expect Check { ..check, order: :little, expected: :stored(model.straight(3, 5)) }.passes(rom)
}

test "every kind of check agrees with the plain version" (seed: u32, is_woven: Bool) {
  var rng = random.new(seed)
  rom = rng.bytes(4 + rng.below(400))
  for _ in 0..10 {
    var check = model.random_check(edit rng, "test", rom.size, max_size: 4)
    if is_woven { check = model.woven(edit rng, check, rom.size) }
    expect Int(check.computed_value(rom)) == model.checksum(check, rom)
    expect check.passes(rom) == model.passes(check, rom)
  }
}

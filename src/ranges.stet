// The bytes that a range of a description names, in the order that a check reads them. In a set,
// they needn't be neighbors in the ROM, which is the chips' files joined end to end.
import ./checks { Span }
import ./checksums

pub type Step = Int where it == 1 or it == 2 or it == 4

// Neighbors in the ROM, spread over the places `first`, `first + step` and so on.
pub data Strand { span: Span, first: Size, step: Step }

pub fn Strand.place_of(self, address: Size) -> Size { @first + (address - @span.start) * @step }

// Each place below `size` is on one strand. Each strand is on a different chip, so none overlap.
pub data Weave { size: Size, strands: List<Strand> }

// A description may have millions of straight ranges, so a weave is kept out of line.
pub type Range = straight(Span) | woven(Frozen<Weave>)

pub fn Range.new(take weave: Weave) -> Range {
  claim result.size() == old weave.size
  claim every address: Size {
    checksums.is_in(result, address)
      == any strand in old weave.strands { strand.span.start <= address < strand.span.end }
  }

  claim every rom: List<u8> {
    every place, byte in checksums.bytes_of(result, rom) {
      byte == checksums.byte_at(old weave.strands, rom, place)
    }
  }

  if weave.strands is [Strand { span, first: 0, step }]
      and span.size() == weave.size
      and (step == 1 or weave.size == 1) {
    return :straight(span)
  }

  :woven(Frozen.of(weave))
}

pub fn Range.size(self) -> Size {
  match self {
    :straight(span) => span.size()
    :woven(weave) => weave.size
  }
}

// Returns the bytes that are in these ranges, for when their order doesn't matter.
pub fn spans_of(ranges: [Range]) -> List<Span> {
  claim every address: Size {
    (any span in result { span.start <= address < span.end })
      == any range in ranges { checksums.is_in(range, address) }
  }

  var spans = List<Span>()
  spans.reserve(ranges.size)
  for range in ranges {
    match range {
      :straight(span) => spans.push(span)
      :woven(weave) => spans.append(weave.strands.map(strand => strand.span))
    }
  }

  spans
}

// Passes the range's bytes to `use`. Only a woven range has to be copied for that.
pub inline fn Range.with_bytes(self, rom: [u8], use: fn([u8]) -> u32) -> u32 {
  match self {
    :straight(span) => use(rom[span.start..span.end])
    :woven(weave) => use(weave.gather(rom))
  }
}

fn Weave.gather(self, rom: [u8]) -> List<u8> {
  claim result.size == @size
  claim every place, byte in result { byte == checksums.byte_at(@strands, rom, place) }

  var bytes = List.filled(@size, u8(0))
  for strand in @strands {
    source = rom[strand.span.start..strand.span.end]
    match strand.step {
      1 => spread<1>(source, edit bytes[strand.first..])
      2 => spread<2>(source, edit bytes[strand.first..])
      else => spread<4>(source, edit bytes[strand.first..])
    }
  }

  bytes
}

// This can only be vectorized if its step is a constant.
simd fn spread<step>(source: [u8], edit target: [u8]) {
  require (source.size - 1) * step < target.size
  claim every place, byte in target {
    is_copied = place % step == 0 and place / step < source.size
    byte == if is_copied { source[place / step] } else { (old target)[place] }
  }

  for at, byte in source { target[at * step] = byte }
}

pub fn Range.write(self, edit rom: [u8], bytes: [u8]) {
  require bytes.size == @size()

  match self {
    :straight(span) => for place, byte in bytes { rom[span.start + place] = byte }
    :woven(weave) => for strand in weave.strands {
      for address in strand.span.start..strand.span.end {
        rom[address] = bytes[strand.place_of(address)]
      }
    }
  }
}

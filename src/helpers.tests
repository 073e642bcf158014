// What the tests of several modules set up in the same way.
import ./board { Board }
import ./budget { Budget }
import ./description
import ./job { Job }

// This never runs out of steps or time.
pub fn ample_budget() -> Budget { Budget.new(1 << 40, MonotonicTime.distant_future()) }

// Places the text's chip lines, each with the size that `size_of` gives for its position.
pub fn board_for(text: Str, size_of: fn(Int) -> Size) -> Board {
  var board = Board.new()
  for index, line in description.chip_lines(text) { line.place(size_of(index), edit board) }
  board
}

// The ROM is its own original, unless another is given.
pub fn job_for(rom: [u8], text: Str, original: [u8]? = none, board: Board = Board.new()) -> Job {
  Job.new(rom, original else rom, description.parse(text, rom.size, board))
}

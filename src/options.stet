// The command line.
import cli

// Adjusts spare bytes in a patched ROM until all of its checksums pass.
pub data Options {
  rom: cli.File,              // the patched ROM, or the folder that has a set's chips
  checks: cli.File,           // the description of its checks and spare bytes
  out: cli.File?,             // write the balanced ROM here, or a set to this new folder
  replace: Bool,              // let a set replace the --out folder, and all that's in it
  original: cli.File?,        // the unpatched ROM or set: every byte that differs from it is kept
  time_limit: Duration = 5s,  // give up the search after this long
} where not replace or out is not none, "--replace needs --out"

pub Options is cli.Cli { rom as "ROM", checks as "CHECKS", out as "-o --out" }

// The files and folders that are named as inputs.
pub fn Options.inputs(self) -> List<cli.File> {
  if @original is some(original) { [@rom, @checks, original] } else { [@rom, @checks] }
}

// The inputs that hold a set's chips.
pub fn Options.folders(self) -> List<cli.File> {
  if @original is some(original) { [@rom, original] } else { [@rom] }
}

// A set's --out names the same folder with any run of `/` and `/.` at its end.
import cli
import system

fn has_ending(path: Str) -> Bool {
  path != "/" and (path.ends_with("/") or path.ends_with("/."))
}

// Returns the path to look at and save to. This keeps the ending, since `stet check` couldn't see
// that a save stays in --out if it were cut off. The system only minds a last `.`, and a Path drops
// that once it has a slash on both sides.
pub fn folder_path(out: cli.File) -> Path {
  if out.text().ends_with("/.") { "{out.setting()}/" } else { out.path() }
}

// Returns the folder as a message should give it.
pub fn folder_text(folder: Path) -> Text {
  var text = folder.display()
  while has_ending(text) { _ = text.pop() }
  text
}

pub fn folder_name(out: cli.File) -> system.Setting {
  without_ending(out).split_settings("/").last() else ""
}

pub fn folder_above(out: cli.File) -> system.Setting { without_ending(out).parent_folder() }

fn without_ending(out: cli.File) -> system.Setting {
  var path = out.setting()
  for _ in 0..out.text().size {
    if not has_ending(path) { break }

    // A Setting can't be cut, but this gives it a last name to drop.
    longer: system.Setting = "{path}x"
    path = longer.parent_folder()
  }

  path
}

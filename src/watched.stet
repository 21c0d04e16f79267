// A file that other people change while the screen is open.
import io

// `problem` says why the file's latest contents aren't in use.
pub type Watched {
  pub readonly path: Path,
  // This ends once the file has been read, since it then had something to lose.
  pub readonly missing_is_empty: Bool,
  seen: Frozen<List<u8>>? = none,
  pub problem: Text? = none,
}

pub fn Watched.new(path: Path, missing_is_empty: Bool = false) -> Watched {
  Watched { path, missing_is_empty }
}

// Returns the whole file if it differs from last time. Comparing the bytes is cheap, and unlike
// reading on from the old end, it notices a file that was edited or replaced.
pub fn Watched.read_if_changed(edit self) -> List<u8>? {
  found: List<u8>? = read_file(@path) catch e {
    if not (@missing_is_empty and e.reason is :missing) {
      (@seen, @problem) = (none, "{e.reason}")
      return none
    }

    none
  }

  if found is not none { @missing_is_empty = false }
  bytes = found else []
  if @seen is some(seen) and seen.value == bytes { return none }
  (@seen, @problem) = (Frozen.of(bytes), none)
  bytes
}

// A pipe or a device can't be read twice, and waiting for one would freeze the screen.
fn read_file(path: Path) -> List<u8> {
  if io.stat(path) is some(stat) and stat.kind is not :file | :folder {
    fail io.error(path, :not_file)
  }

  io.read(path)
}

// Writes a file that appears whole or not at all, and never in the place of something else.

import file_changes { Writer }
import io
import system { Setting }

// Saves what `fill` adds, as it's added, and returns what `fill` does. If anything fails, no file
// is left. `io.save_new` won't do, since it needs all the bytes in memory.
pub fn save<T: Owned, E>(name: Setting, fill: fn(edit Writer) -> T fails E | io.Error) -> T
    fails E | io.Error {
  path: Path = "{name}"

  // This only spares the work. It's the rename that makes sure, since the name may be taken later.
  if io.exists(path) { fail io.Error { path: path.display(), reason: :exists } }

  var written: Path = "{name.parent_folder()}/.partial-{Random.below(Int.max_value()).hex(16)}"
  file = io.create_new(written, none)
  var filled: T? = none
  {
    file_changes.write_from(file, 0, (edit out) => filled = fill(edit out))
    file.sync()
    io.rename_new(written, path, durable: false)
    written = path
    io.sync_parent(path)
  } catch e {
    discard(written)
    fail e
  }

  filled else panic("a write that succeeds has called `fill`")
}

// Removes a file that this run wrote. The run has already failed, so another failure is only
// logged.
pub fn discard(path: Path) {
  io.remove(path) catch problem { Log.line("can't clean up: {problem}") }
}

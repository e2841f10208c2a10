import system { FakeDisk }

with Fs, Disk, FileInfo, FileControl = FakeDisk.new()

data Stopped {}

test "the file only has its name once it's complete" {
  save("out.csv", (edit out) => {
    out.add("one\n")
    out.flush()
    expect not io.exists("out.csv")
    out.add("two\n")
  })

  expect io.list_names(".") == ["out.csv"] and io.read_text("out.csv") == "one\ntwo\n"
}

test "work that fails leaves no file" {
  expect save("out.csv", (edit out) => {
    out.add("one\n")
    out.flush()
    fail Stopped {}
  }) fails Stopped {}

  expect io.list_names(".").is_empty()
}

test "a name that's taken is refused before the work starts" {
  io.save("out.csv", "theirs")
  expect save("out.csv", (edit _out) => fail Stopped {}) fails io.Error { reason: :exists, .. }
  expect io.list_names(".") == ["out.csv"] and io.read_text("out.csv") == "theirs"
}

test "a file that takes the name during the work is left as it is" {
  Fs.supports_new_renames = each(true, false)
  expect save("out.csv", (edit out) => {
    out.add("ours")
    io.save("out.csv", "theirs")
  }) fails io.Error { reason: :exists, .. }

  expect io.list_names(".") == ["out.csv"] and io.read_text("out.csv") == "theirs"
}

fn try_to_save(name: Setting) -> Bool {
  save(name, (edit out) => out.add("one\n")) catch io.Error(_) { return false }
  true
}

test "whichever change to the disk fails, a save that fails leaves no file" {
  Fs.supports_new_renames = each(true, false)
  expect try_to_save("first.csv")
  change_count = Fs.changes_tried
  io.remove("first.csv")

  Fs.failing_changes = [each(0..change_count)]
  if try_to_save("out.csv") {
    // On such a disk, std has more than one way to rename, and may get past the failure.
    expect not Fs.supports_new_renames
    expect io.list_names(".") == ["out.csv"] and io.read_text("out.csv") == "one\n"
  } else {
    expect io.list_names(".").is_empty()
  }
}

test "after a power cut, the file is whole or isn't there" {
  Disk.power_loss_after = each(0..8)
  is_saved = try_to_save("out.csv")
  Disk.restart(each(0..10))
  if is_saved or io.exists("out.csv") { expect io.read_text("out.csv") == "one\n" }
}

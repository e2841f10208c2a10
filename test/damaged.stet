// Checks that the demo refuses a damaged export without holding it in memory.

import io
import ../demo/main as demo
import ./checks { check, check_memory, megabyte }

const header = "id,name,email,city,postcode,balance,phone"

fn check_refused(left: Path, right: Path, damaged: Path, line: Int) {
  _ = demo.compare_files(left, right) catch demo.BadExport(refusal) {
    return check(refusal.file == "{damaged}" and refusal.line == line, "the place in {refusal}")
  }

  check(false, "that {damaged} is refused")
}

fn stopped_download(path: Path) {
  io.save(path, io.read("demo/after.csv"), durable: false)
  io.open_to_write(path).resize(1 << 30)
  check_refused("demo/before.csv", path, path, 11)
}

fn lines_that_end_in_cr(path: Path) {
  io.save_with(path, durable: false, add => {
    add("{header}\r")
    for id in 0..5_000_000 { add("{id},a,b,c,d,0,5\r") }
  })

  check_refused("demo/before.csv", path, path, 1)
}

fn main() {
  io.with_temp_folder(folder => check_memory("damaged exports", 12 * megabyte, () => {
    path: Path = "{folder}/damaged.csv"
    stopped_download(path)
    lines_that_end_in_cr(path)
  }))
}

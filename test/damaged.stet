// Checks that the demo refuses a damaged export without holding it in memory.

import io
import ../demo/main as demo
import ./checks { check, check_memory, megabyte }

const header = "id,name,email,city,postcode,balance,phone"

fn check_refused(left: Path, right: Path, damaged: Path, line: Int) {
  _ = demo.compare_files(left, right) catch demo.BadExport(refusal) {
    return check(refusal.file == "{damaged}" and refusal.line == line, "the place in {refusal}")
  }

  check(false, "that {damaged} is refused")
}

fn stopped_download(path: Path) {
  io.save(path, io.read("demo/after.csv"), durable: false)
  io.open_to_write(path).resize(1 << 30)
  check_refused("demo/before.csv", path, path, 11)
}

fn lines_that_end_in_cr(path: Path) {
  io.save_with(path, durable: false, add => {
    add("{header}\r")
    for id in 0..5_000_000 { add("{id},a,b,c,d,0,5\r") }
  })

  check_refused("demo/before.csv", path, path, 1)
}

// Each is how an export begins, with the line of the row that the damage then falls in.
const starts: List<(Text, Int)> = [
  ("", 1),
  ("{header}\n", 2),
  ("{header}\r\n1,a,b,c,d,0,5\r\n\r\n2,a", 4),
  ("{header}\n1,\"a\nb\",b,c,d,0,5\n", 4),
  ("{header}\n\n1,\"a\nb\n", 3),
]

// There's a byte of each kind that CSV or UTF-8 tells apart. Each goes on for more than
// the memory that's allowed, either unbroken or in lines that are short enough to be read.
fn any_damage(path: Path) {
  for byte in concat(["\u{0}\t\r ,\"a1", [0x80, 0xff]]) {
    unbroken = List.filled(100_000, byte)
    for piece in [unbroken, concat([unbroken, "x\n"])] {
      for (start, line) in starts {
        io.save_with(path, durable: false, add => {
          add(start)
          for _ in 0..200 { add(piece) }
        })

        check_refused(path, "demo/after.csv", path, line)
        check_refused("demo/before.csv", path, path, line)
      }
    }
  }
}

fn main() {
  io.with_temp_folder(folder => check_memory("damaged exports", 12 * megabyte, () => {
    path: Path = "{folder}/damaged.csv"
    any_damage(path)
    stopped_download(path)
    lines_that_end_in_cr(path)
  }))
}

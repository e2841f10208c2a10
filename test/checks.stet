// What the scripts in this folder share.

import io
import unix { Process }

pub data WrongAnswer { about: Text }

pub fn check(is_right: Bool, about: Str) {
  if not is_right { fail WrongAnswer { about } }
}

// Returns 0, 1, 2 and so on, and then none.
pub fn next_below(edit at: Int, size: Int) -> Int? {
  if at == size { return none }
  at += 1
  at - 1
}

// The most memory that this process has held, in bytes. `Process.resource_usage` won't do, since on
// Linux it starts from the peak of whatever ran this script.
fn peak_memory() -> Int {
  status = io.read_text("/proc/self/status")
  line = status.lines().first_where(it => it.starts_with("VmHWM:")) else panic("there's no peak")
  kilobytes = line.words().list()[1].to_int() else panic("the peak isn't a number")
  kilobytes * 1024
}

pub const megabyte = 1_000_000

// A peak never falls, so the work that may take the least has to come first.
pub fn check_memory<E>(about: Str, limit: Int, work: fn() fails E) {
  if Process.system() != :linux {
    Console.print("{about}: memory is only measured on Linux")
    return work()
  }

  start = peak_memory()
  work()
  growth = peak_memory() - start
  Console.print("{about}: {growth.with_commas()} bytes")
  check(growth <= limit, "{about} took {growth.with_commas()} bytes")
}

// What a call may take beyond `max_bytes`, and how a script reads the memory that it did take.

import totals { Piece }
import unix

// What README.md lets a call take beyond `max_bytes`.
pub fn allowance(pieces: [Piece]) -> Int { 100 * pieces.size + (64 << 10) }

// How much further than that a program's resident size may rise.
pub const margin = 16 << 20

// The most that this program has had resident so far.
pub fn peak_bytes() -> Int {
  :ok(_, _, bytes) = Process.resource_usage() else panic("the peak memory couldn't be read")
  bytes
}

// Keeps the whole program within --max-memory. Code that's about to grow first works out the most
// that it could take, from the sizes of its own lists, and fails if that wouldn't fit. The system
// is never asked, so a maze runs out of memory at the same point on every machine.
//
// A structure has up to two sizes, which have the same names in every module:
// - `bytes_kept` is what it stores. A search's total is printed after "The search kept", and is
//   limited by `max_bytes_kept`.
// - `bytes_held` is what it takes out of a Room. That's what it keeps, and its bookkeeping and
//   spare room too. A structure with too little of those to count only has `bytes_kept`.
//
// Both are estimates, but they're part of the program's answers. Changing a figure in one changes
// what's printed, or which runs give up at a limit.

// In millions of bytes.
pub type Megabytes = Int where it >= 100

// This is for the program itself, and the tables of the largest maze.
const fixed_bytes = 12_000_000

// A quarter of the limit is kept for what can't be counted: freed memory that the allocator holds,
// the old copy of a list that's growing, and each thread's own.
const counted_bytes_per_megabyte = 750_000
const megabytes_per_core = 25

const max_bytes_each = 8
pub const usual_spare_bytes = 4_000_000

// Returns the most that either search may keep, if this many arrangements can be reached. This is
// rule 6 in NOTES.md.
pub fn max_bytes_kept(arrangements: Int, spare_bytes: Int = usual_spare_bytes) -> Int {
  max_bytes_each * arrangements + spare_bytes
}

pub data OutOfMemory { limit: Megabytes }

// The bytes that some part of the program may take. A room also remembers the searches that were
// made in it, since they leave less for later ones. So a function that searches edits its room.
pub type Room {
  limit: Megabytes,
  pub readonly bytes: Int,
  largest_search: Int = 0,
  leftover_bytes: Int = 0,
}

pub fn Room.of(limit: Megabytes) -> Room {
  // No machine has more than an Int can count.
  counted = limit.checked_mul(counted_bytes_per_megabyte) else Int.max_value()
  Room { limit, bytes: counted - fixed_bytes }
}

// More threads than this would take more than is kept for them.
pub fn max_cores(limit: Megabytes) -> Int { limit / megabytes_per_core }

// Fails unless this many bytes fit.
pub inline fn Room.need(self, bytes: Int) {
  claim fails == (bytes > @bytes)

  if bytes > @bytes { fail OutOfMemory { limit: @limit } }
}

// Returns what's left after this many bytes, or fails if they don't fit.
pub fn Room.less(self, bytes: Int) -> Room {
  @need(bytes)
  Room { ..self, bytes: @bytes - bytes }
}

// Returns one of this many equal parts.
pub fn Room.share(self, parts: Int) -> Room {
  require parts > 0

  Room { ..self, bytes: @bytes / parts }
}

// Does some work in what's left after this many bytes, or fails if they don't fit. Unlike a room
// from `less`, it remembers the searches that the work makes.
pub inline fn Room.beside<T>(
  edit self,
  bytes: Int,
  work: fn(edit Room) -> T fails OutOfMemory,
) -> T {
  var rest = @less(bytes)
  answer = work(edit rest)
  self = Room { ..rest, bytes: @bytes }
  answer
}

// The allocator keeps some of the large lists that a search by shapes frees, and can't reuse them
// all. So over a run of searches, the program's size creeps up from that of the largest. As
// measured, each adds up to a quarter of what it held, and the size at most doubles.
const parts_per_leftover = 4

pub fn Room.note_shape_search(edit self, held: Int) {
  @largest_search = max(@largest_search, held)
  @leftover_bytes = min(@leftover_bytes + held / parts_per_leftover, @largest_search)
}

// A compact search's memory is in small blocks, which are reused.
pub fn Room.note_compact_search(edit self, kept: Int) {
  @largest_search = max(@largest_search, kept)
}

// Returns what's left for the next search. Even a small one may add to the largest so far, so it
// fails unless that would still fit.
pub fn Room.for_search(self) -> Room {
  @need(@largest_search + @leftover_bytes)
  @less(@leftover_bytes)
}

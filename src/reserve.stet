// The rules for a full disk.
//
// Expiry has to save a catalog before it can delete anything, so a full disk would stay full. The
// reserve is a file that a save can give up then. It's filled before any reading is written, and
// again after each save. A new hold is refused if it would leave too little of it.
must only panic explicitly

import file_changes
import io
import ./catalog { Catalog, Limits }
import ./catalog_file { CatalogProblem, SavedFile, encoded_size }
import ./days { Day }
import ./locking { LockedFolder }

const block_size = 4096

// `expire`, `discard`, `release` and `limits` never add more bytes than this to a catalog, however
// often they're run. It's for larger limits, and a first stamp.
const max_growth = 64

// What the reserve has room for. The larger margin is ample for five holds with names of 20 bytes.
table Room             | bytes_for_holds: Int {
  for_expiry           | 0
  for_expiry_and_holds | 512
}

fn blocks_in(size: Int) -> Int { size.ceil_div(block_size) }

// Returns how large a reserve lets the catalog be replaced again and again on a full disk, by any
// that have up to `largest_size` bytes. A file keeps its blocks until its replacement is whole.
fn blocks_needed(current_size: Int, largest_size: Int) -> Int {
  // The first new catalog fits beside the current one, and then any fits beside any other.
  claim every first in 0..=largest_size {
    blocks_in(first) <= result and every second in 0..=largest_size {
      blocks_in(first) + blocks_in(second) <= result + blocks_in(current_size)
    }
  }

  largest = blocks_in(largest_size)
  max(largest, 2 * largest - blocks_in(current_size))
}

// Returns how many blocks give this much room once the catalog has been saved, or none if the
// folder has no catalog yet.
fn blocks_for(room: Room, folder: Path, catalog: Catalog) -> Int? {
  current_size = try catalog_file.size_on_disk(folder)
  needed = blocks_needed(current_size, encoded_size(catalog) + max_growth + room.bytes_for_holds)

  // A new stamp fits where the old catalog was, but the first one keeps its block. The larger
  // reserve always has that block, which otherwise goes to the disk's own bookkeeping.
  has_extra_block = room is :for_expiry_and_holds or not catalog_file.has_stamp(folder)
  if has_extra_block { needed + 1 } else { needed }
}

// Sets aside room for expiry and some more holds. If the disk fills first, it keeps what it got.
pub fn keep(folder: LockedFolder, catalog: Catalog) {
  // Where `init` has failed, a reserve would keep it from being run again.
  blocks = blocks_for(:for_expiry_and_holds, folder.path, catalog) else return
  grow(folder, blocks)
}

// Fails and changes nothing, unless expiry will have room once this catalog has been saved.
pub fn require_room_for_expiry(folder: LockedFolder, catalog: Catalog) {
  blocks = blocks_for(:for_expiry, folder.path, catalog) else fail CatalogProblem.missing
  grow_or_undo(folder, blocks)
}

// Whether a save that has found the disk full may just sync the file that's there.
//
// An earlier version's catalog keeps its bytes until it changes, and may be larger than the
// reserve, so a file that's right already isn't written again. But if the store has no stamp, that
// would let the save go on, and give the first stamp the room that a change needs.
pub fn may_skip_rewrite(folder: Path, file: SavedFile, contents: [u8]) -> Bool {
  catalog_file.has_contents(folder, file, contents) and catalog_file.has_stamp(folder)
}

fn path(folder: LockedFolder) -> Path { "{folder.path}/reserve" }

fn size(folder: LockedFolder) -> Size? {
  stat = try io.stat(path(folder))
  Size.of(stat.size) else panic("no disk holds a file that large")
}

// A save that was killed may have left the reserve's room in a file of its own.
fn clear_unfinished_saves(folder: LockedFolder) { _ = file_changes.remove_temps(folder.path) }

pub fn give_up(folder: LockedFolder) {
  claim never uses files except [file_changes.remove_temps, io.remove]
  claim before io.remove(removed) { removed == path(folder) }

  clear_unfinished_saves(folder)
  io.remove(path(folder))
}

// If the disk fills first, the reserve keeps the room that it got.
fn grow(folder: LockedFolder, blocks: Int) {
  claim never uses files except [
    files.read,
    file_changes.remove_temps,
    io.open_to_write,
    io.File.add,
    io.File.sync,
  ]

  claim before io.open_to_write(opened) { opened == path(folder) }

  if size(folder) is some(bytes) and bytes / block_size >= blocks { return }
  clear_unfinished_saves(folder)

  // A disk that compresses would keep no room for zeros.
  file = io.open_to_write(path(folder))
  while file.size() / block_size < blocks {
    file.add(Random.bytes(block_size - file.size() % block_size)) catch error {
      file.sync()
      fail error
    }
  }

  file.sync()
}

// If the disk fills first, the room that was free is free again.
fn grow_or_undo(folder: LockedFolder, blocks: Int) {
  claim never uses files except [files.read, grow, give_up, io.open_to_write, io.File.resize]
  claim before io.open_to_write(opened) { opened == path(folder) }
  claim if succeeds { grow(folder, blocks) returned _ }

  had = size(folder)
  grow(folder, blocks) catch error {
    if had is some(bytes) { io.open_to_write(path(folder)).resize(bytes) } else { give_up(folder) }
    fail error
  }
}

// `expire` takes only days that `discard` would, so this covers whichever it chooses.
test "making room never adds much to a catalog" (
  catalog: Catalog,
  limits: Limits,
  is_discarded: [Bool; 8],
  released: Size,
) {
  allowed = encoded_size(catalog) + max_growth
  var later = catalog.following(catalog_file.stamp_of([]))
  later.set_limits(limits)
  expect encoded_size(later) <= allowed

  if catalog.holds.get(released % 4) is some(hold) { later.release(hold.name) }
  expect encoded_size(later) <= allowed

  last_day = Day.read("9999-12-31") else panic("that's a date")
  for at, day in catalog.days_in(none) {
    if not is_discarded[at % 8] or later.is_held(day) or day == last_day { continue }
    later.discard(day, last_day)
    expect encoded_size(later) <= allowed
  }
}

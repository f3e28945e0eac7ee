// Expiry has to save a catalog before it can delete anything, so a full disk would stay full. The
// reserve is a file that a save can give up then.
must only panic explicitly

import file_changes
import io
import ./locking { LockedFolder }

const block_size = 4096

fn path(folder: LockedFolder) -> Path { "{folder.path}/reserve" }

fn blocks_in(size: Int) -> Int { size.ceil_div(block_size) }

// Returns how large a reserve lets the catalog be replaced again and again on a full disk, by any
// that have up to `largest_size` bytes. A file keeps its blocks until its replacement is whole.
pub fn blocks_needed(current_size: Int, largest_size: Int) -> Int {
  // The first new catalog fits beside the current one, and then any fits beside any other.
  claim every first in 0..=largest_size {
    blocks_in(first) <= result and every second in 0..=largest_size {
      blocks_in(first) + blocks_in(second) <= result + blocks_in(current_size)
    }
  }

  largest = blocks_in(largest_size)
  max(largest, 2 * largest - blocks_in(current_size))
}

fn size(folder: LockedFolder) -> Size? {
  stat = try io.stat(path(folder))
  Size.of(stat.size) else panic("no disk holds a file that large")
}

// A save that was killed may have left the reserve's room in a file of its own.
fn clear_unfinished_saves(folder: LockedFolder) { _ = file_changes.remove_temps(folder.path) }

pub fn give_up(folder: LockedFolder) {
  claim never uses files except [file_changes.remove_temps, io.remove]
  claim before io.remove(removed) { removed == path(folder) }

  clear_unfinished_saves(folder)
  io.remove(path(folder))
}

// If the disk fills first, the reserve keeps the room that it got.
pub fn grow(folder: LockedFolder, blocks: Int) {
  claim never uses files except [
    files.read,
    file_changes.remove_temps,
    io.open_to_write,
    io.File.add,
    io.File.sync,
  ]

  claim before io.open_to_write(opened) { opened == path(folder) }

  if size(folder) is some(bytes) and bytes / block_size >= blocks { return }
  clear_unfinished_saves(folder)

  // A disk that compresses would keep no room for zeros.
  file = io.open_to_write(path(folder))
  while file.size() / block_size < blocks {
    file.add(Random.bytes(block_size - file.size() % block_size)) catch error {
      file.sync()
      fail error
    }
  }

  file.sync()
}

// If the disk fills first, the room that was free is free again.
pub fn grow_or_undo(folder: LockedFolder, blocks: Int) {
  claim never uses files except [files.read, grow, give_up, io.open_to_write, io.File.resize]
  claim before io.open_to_write(opened) { opened == path(folder) }
  claim if succeeds { grow(folder, blocks) returned _ }

  had = size(folder)
  grow(folder, blocks) catch error {
    if had is some(bytes) { io.open_to_write(path(folder)).resize(bytes) } else { give_up(folder) }
    fail error
  }
}

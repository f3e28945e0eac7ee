// The file that has the catalog: a CRC-32, and then the catalog's bytes. It's only ever replaced
// whole, and that replacement is the moment at which a command takes effect.
must only panic explicitly

import bytes
import crc
import io
import ./catalog { Catalog }
import ./locking { LockedFolder }

const checksum_size = 4
const block_size = 4096

pub table CatalogProblem | message: Str {
  missing                | "there's no store in that folder: it has no catalog"
  damaged                | "the store's catalog is damaged"
}

fn catalog_path(folder: Path) -> Path { "{folder}/catalog" }

fn reserve_path(folder: Path) -> Path { "{folder}/reserve" }

fn encode(catalog: Catalog) -> List<u8> {
  body = bytes.encode(catalog)
  concat([crc.crc32(0, body).le_bytes(), body])
}

fn decode(saved: [u8]) -> Catalog? {
  checksum = try saved.le32(0)
  body = saved[checksum_size..]
  if crc.crc32(0, body) != checksum { return none }
  bytes.try_decode<Catalog>(body)
}

pub proof fn reads_back(catalog: Catalog) { claim decode(encode(catalog)) == catalog }

pub fn load(folder: Path) -> Catalog {
  // It never makes up a catalog, such as an empty one in place of one that's missing or damaged.
  claim if succeeds {
    last io.read(path) returned saved and path == catalog_path(folder) and decode(saved) == result
  }

  saved = io.read(catalog_path(folder)) catch io.Error { reason: :missing, .. } {
    fail CatalogProblem.missing
  }

  decode(saved) else fail CatalogProblem.damaged
}

// When this returns, the catalog survives a kill and a power cut.
pub fn save(folder: LockedFolder, catalog: Catalog) {
  claim never uses files except [io.save, io.remove, keep_reserve]
  claim before io.save(path, saved, is_durable) {
    path == catalog_path(folder.path) and saved == encode(catalog) and is_durable
  }

  claim before io.remove(path) { path == reserve_path(folder.path) }
  claim if succeeds { last io.save returned _ }

  encoded = encode(catalog)
  io.save(catalog_path(folder.path), encoded) catch io.Error { reason: :full, .. } {
    io.remove(reserve_path(folder.path))
    io.save(catalog_path(folder.path), encoded)
  }

  // This takes back what room it can, before another program does. The change stands either way,
  // and the next `add` reports a reserve that can't be made.
  keep_reserve(folder, catalog) catch _ {}
}

// Expiry has to save a catalog before it can delete anything, so a full disk would stay full. The
// reserve is a file that `save` can give up then. It has room for this catalog and a few holds.
// If the disk fills first, it keeps the room that it got.
pub fn keep_reserve(folder: LockedFolder, catalog: Catalog) {
  claim never uses files except [files.read, io.open_to_write, io.File.add, io.File.sync]
  claim before io.open_to_write(path) { path == reserve_path(folder.path) }

  wanted = encode(catalog).size.round_up(block_size) + block_size
  if io.stat(reserve_path(folder.path)) is some(stat) and stat.size >= wanted { return }

  // A disk that compresses would keep no room for zeros.
  reserve = io.open_to_write(reserve_path(folder.path))
  while reserve.size() < wanted {
    reserve.add(Random.bytes(block_size)) catch error {
      reserve.sync()
      fail error
    }
  }

  reserve.sync()
}

test "a catalog reads back, unless a byte has changed" (catalog: Catalog, at: Size, flip: u8) {
  var saved = encode(catalog)
  saved[at % saved.size] ^= flip
  expect decode(saved) == if flip == 0 { some(catalog) } else { none }
}

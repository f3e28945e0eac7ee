// The file that has the catalog: a CRC-32, and then the catalog's bytes. It's only ever replaced
// whole, and that replacement is the moment at which a command takes effect.
//
// The file `stamp` has the hash of the last catalog that was confirmed, so that an older one is
// noticed if it's put back. It's saved after the catalog, and a crash may come between the two, so
// a catalog also records the stamp that it follows. That gives each change a new hash, too.
must only panic explicitly

import bytes
import codec
import crc
import io
import sha256
import ./catalog { Catalog, Stamp }
import ./locking { LockedFolder }
import ./packing { PackedCatalog }
import ./reserve

const checksum_size = 4
const digest_size = 32

pub table CatalogProblem | message: Str {
  missing                | "there's no store in that folder: it has no catalog"
  damaged                | "the store's catalog is damaged"
  out_of_date            | "the store's catalog is out of date: put back the newest one"
  damaged_stamp          | "the store's stamp is damaged"
}

// The two files that a save replaces, in this order.
pub type SavedFile = catalog | stamp

fn path(folder: Path, file: SavedFile) -> Path {
  match file {
    :catalog => "{folder}/catalog"
    :stamp => "{folder}/stamp"
  }
}

fn encode(catalog: Catalog) -> List<u8> {
  body = bytes.encode(packing.pack(catalog))
  concat([crc.crc32(0, body).le_bytes(), body])
}

fn decode(saved: [u8]) -> Catalog? {
  checksum = try saved.le32(0)
  body = saved[checksum_size..]
  if crc.crc32(0, body) != checksum { return none }
  if bytes.try_decode<PackedCatalog>(body) is some(packed) { return packing.unpack(packed) }
  bytes.try_decode<Catalog>(body)  // An earlier version saved it.
}

pub fn encoded_size(catalog: Catalog) -> Size { encode(catalog).size }

pub proof fn reads_back(catalog: Catalog) {
  claim decode(encode(catalog)) == catalog

  body = bytes.encode(packing.pack(catalog))
  prove encode(catalog)[checksum_size..] == body
  if bytes.try_decode<PackedCatalog>(encode(catalog)[checksum_size..]) is some(packed) {
    packing.unpacks(catalog, packed)
  }
}

pub fn stamp_of(saved: [u8]) -> Stamp { Stamp { digest: copy sha256.sha256(saved)[..] } }

fn stamp_line(stamp: Stamp) -> Text { "{codec.hex(stamp.digest)}\n" }

fn read_if_present(source: Path) -> List<u8>? {
  io.read(source) catch io.Error { reason: :missing, .. } { return none }
}

// Returns none if the folder has no catalog.
pub fn size_on_disk(folder: Path) -> Int? { io.stat(path(folder, :catalog))?.size }

pub fn has_stamp(folder: Path) -> Bool { io.exists(path(folder, :stamp)) }

pub fn has_contents(folder: Path, file: SavedFile, contents: [u8]) -> Bool {
  read_if_present(path(folder, file)) == contents
}

// A store from before there were stamps has none, and nor has one whose `init` was cut short.
fn load_stamp(folder: Path) -> Stamp? {
  line = try read_if_present(path(folder, :stamp))
  digest = codec.from_hex(line.trim()) else fail CatalogProblem.damaged_stamp
  if digest.size != digest_size { fail CatalogProblem.damaged_stamp }
  Stamp { digest }
}

fn read_catalog(folder: Path) -> List<u8> {
  claim if succeeds {
    last io.read(source) returned saved and source == path(folder, :catalog) and saved == result
  }

  read_if_present(path(folder, :catalog)) else fail CatalogProblem.missing
}

pub fn load(folder: Path) -> Catalog {
  // It never makes up a catalog, such as an empty one in place of one that's missing or damaged.
  claim if succeeds {
    last read_catalog(source) returned saved and source == folder and decode(saved) == result
  }

  // If there's a stamp, this is the catalog that it confirms, or one that was saved since.
  claim if succeeds {
    last read_catalog returned saved
      and last load_stamp(source) returned stamp
      and source == folder
      and (stamp is none or stamp == stamp_of(saved) or result.follows == stamp)
  }

  // Readers take no lock, so a writer may replace both files between the two reads. A catalog
  // that doesn't match is out of date only if it's still there afterward.
  var mismatched: List<u8>? = none
  loop {
    saved = read_catalog(folder)
    if mismatched == saved { fail CatalogProblem.out_of_date }
    catalog = decode(saved) else fail CatalogProblem.damaged
    stamp = load_stamp(folder) else return catalog
    if stamp == stamp_of(saved) or catalog.follows == stamp { return catalog }
    mismatched = saved
  }
}

// A catalog that hasn't changed keeps its bytes, so that copies of it stay good.
fn bytes_to_save(folder: Path, catalog: Catalog) -> List<u8> {
  // These are the bytes that are there already, or else new ones that follow the stamp. So a store
  // that loaded still does if the run ends before it has saved the next stamp.
  claim if succeeds {
    (decode(result) == catalog and read_if_present(path(folder, :catalog)) returned some(result))
      or (last load_stamp(stamped) returned stamp
        and stamped == folder
        and result == encode(catalog.following(stamp)))
  }

  if read_if_present(path(folder, :catalog)) is some(saved) and decode(saved) == catalog {
    return saved
  }

  encode(catalog.following(load_stamp(folder)))
}

// Puts the catalog or the stamp durably on the disk, and gives up the reserve if it has to.
fn save_file(folder: LockedFolder, file: SavedFile, contents: [u8]) {
  claim never uses files except [files.read, io.save, io.sync, reserve.give_up]
  claim before io.save(target, saved, is_durable) {
    target == path(folder.path, file) and saved == contents and is_durable
  }

  claim if succeeds {
    last io.save returned _
      or (read_if_present(path(folder.path, file)) returned some(contents)
        and io.sync(path(folder.path, file)) returned _
        and last io.sync(synced) returned _
        and synced == folder.path)
  }

  destination = path(folder.path, file)
  io.save(destination, contents) catch io.Error { reason: :full, .. } {
    if reserve.may_skip_rewrite(folder.path, file, contents) {
      io.sync(destination)
      io.sync(folder.path)
    } else {
      reserve.give_up(folder)
      io.save(destination, contents)
    }
  }
}

// When this returns, the catalog survives a kill and a power cut, and no older one will load.
pub fn save(folder: LockedFolder, catalog: Catalog) {
  claim never uses files except [files.read, io.sync, save_file, reserve.keep]
  claim before bytes_to_save(source, given) { source == folder.path and identical(given, catalog) }

  // The folder is synced, then the catalog is durable, and only then does the stamp name it.
  claim before save_file(_, file, contents) {
    io.sync(folder.path) returned _
      and last bytes_to_save returned saved
      and if save_file never called {
        file is :catalog and contents == saved
      } else {
        save_file(_, :catalog, saved) returned _
          and file is :stamp
          and contents == stamp_line(stamp_of(saved))
      }
  }

  claim if succeeds { save_file.calls.size == 2 and save_file never failed }

  // An earlier run may have been killed before its stamp was durable. If a power cut then kept a
  // catalog that follows that stamp, and lost the stamp, the two would never match again.
  io.sync(folder.path)

  saved = bytes_to_save(folder.path, catalog)
  {
    save_file(folder, :catalog, saved)
    save_file(folder, :stamp, stamp_line(stamp_of(saved)))
  } catch error {
    reserve.keep(folder, catalog) catch _ {}  // It may have been given up in vain.
    fail error
  }

  // This takes back what room it can, before another program does. The change stands either way,
  // and the next `add` reports a reserve that can't be made.
  reserve.keep(folder, catalog) catch _ {}
}

test "a catalog reads back, unless a byte has changed" (catalog: Catalog, at: Size, flip: u8) {
  var saved = encode(catalog)
  saved[at % saved.size] ^= flip
  expect decode(saved) == if flip == 0 { some(catalog) } else { none }
}

// The form in which a catalog is saved. It has a day as its number, and no names for each day's or
// hold's fields. That makes it smaller than any earlier version's, as it has to be: on a full disk,
// all the room that there is for it is what that version set aside for its own.
must only panic explicitly

import bytes { Bytes }
import ./catalog { Catalog, Extent, Hold, KeptDay, Limits, Stamp }
import ./days { Day, DayNumber, Period }
import ./readings { Name }

type PackedExtent = (Size, Size, u32)
type PackedDay = (Size, List<PackedExtent>)
type PackedHold = (Name, DayNumber, DayNumber)

// A list of numbers would give each the width of the widest, and so could grow by much at once. A
// Set doesn't.
pub data PackedCatalog {
  limits: Limits,
  kept_days: Map<DayNumber, PackedDay>,
  expired_days: Set<DayNumber>,
  hold_rows: List<PackedHold>,
  follows: Stamp?,
}

pub PackedCatalog is Bytes { is_saved = true }

fn pack_day(kept: KeptDay) -> PackedDay {
  (kept.first_number, kept.parts.map(extent => (extent.readings, extent.bytes, extent.checksum)))
}

fn unpack_day(packed: PackedDay) -> KeptDay {
  parts = packed.1.map(part => Extent { readings: part.0, bytes: part.1, checksum: part.2 })
  KeptDay { parts, first_number: packed.0 }
}

fn pack_hold(hold: Hold) -> PackedHold {
  (hold.name, Int(hold.period.first), Int(hold.period.last))
}

fn unpack_hold(packed: PackedHold) -> Hold {
  Hold { name: packed.0, period: Period { first: Day(packed.1), last: Day(packed.2) } }
}

fn pack_kept(kept: Map<Day, KeptDay>) -> Map<DayNumber, PackedDay> {
  claim every day: Day {
    result.get(Int(day)) == kept.get(day).map(found => pack_day(found))
  }

  var packed = Map<DayNumber, PackedDay>()
  for day, found in kept { packed[Int(day)] = pack_day(found) }
  packed
}

fn unpack_kept(packed: Map<DayNumber, PackedDay>) -> Map<Day, KeptDay> {
  claim every day: Day {
    result.get(day) == packed.get(Int(day)).map(row => unpack_day(row))
  }

  var kept = Map<Day, KeptDay>()
  for number, row in packed { kept[Day(number)] = unpack_day(row) }
  kept
}

fn pack_expired(expired: Set<Day>) -> Set<DayNumber> {
  claim every day: Day { result.has(Int(day)) == expired.has(day) }

  var packed = Set<DayNumber>()
  for day in expired { packed.add(Int(day)) }
  packed
}

fn unpack_expired(packed: Set<DayNumber>) -> Set<Day> {
  claim every day: Day { result.has(day) == packed.has(Int(day)) }

  var expired = Set<Day>()
  for number in packed { expired.add(Day(number)) }
  expired
}

pub fn pack(catalog: Catalog) -> PackedCatalog {
  PackedCatalog {
    limits: catalog.limits,
    kept_days: pack_kept(catalog.kept),
    expired_days: pack_expired(catalog.expired),
    hold_rows: catalog.holds.map(hold => pack_hold(hold)),
    follows: catalog.follows,
  }
}

pub fn unpack(packed: PackedCatalog) -> Catalog? {
  kept = unpack_kept(packed.kept_days)
  expired = unpack_expired(packed.expired_days)
  holds = packed.hold_rows.map(hold => unpack_hold(hold))
  Catalog.from_saved(packed.limits, kept, expired, holds, packed.follows)
}

proof fn unpacks_day(kept: KeptDay) { claim unpack_day(pack_day(kept)) == kept }

pub proof fn unpacks(catalog: Catalog, packed: PackedCatalog) {
  require packed == pack(catalog)

  claim unpack(packed) == catalog

  prove every _, kept in catalog.kept { unpack_day(pack_day(kept)) == kept } by {
    unpacks_day(kept)
  }

  prove unpack_kept(packed.kept_days) == catalog.kept
  prove unpack_expired(packed.expired_days) == catalog.expired
  prove packed.hold_rows.map(hold => unpack_hold(hold)) == catalog.holds
}

// Stores that earlier versions wrote.
import bytes { Bytes }
import codec
import crc
import sha256
import server/scenarios { check_all_or_nothing, remove_file, write_file }
import ../catalog { Extent, Hold, KeptDay, Limits, Stamp }
import ../days { Day, Period }
import ../model { complaint }
import ./helpers {
  block_size, check_out_of_date, current_catalog, days_ago, disk_that_fills_now, fill_disk, flues,
  jan_2, jan_3, line_on, output_of, roomy, set_clock, size_of, with_store,
}

const far_ahead = "2072-03-01T08:00:00.000Z north 183\n"

// The program wrote this before it had stamps. January 1 has expired, and January 2 is held under
// the name 2027-01-01.
const first_version_catalog = "9149bd0b84415fb770bc8538af82c251458d1a00001004a102df30cdde4a323032"
  + "372d30312d303182c090f8bb4a323032372d30312d30324a323032372d30312d3032614a323032372d30312d30"
  + "31644a323037322d30332d3031833b9f87abb5b5011bd6725d0618234a323032372d30312d3032833b9f87abb5b5011b98d076461823"

fn with_first_version_store(scene: fn()) {
  with_store("--max-age 4 --quota 1M", () => {
    write_file("s/catalog", codec.from_hex(first_version_catalog) else panic("that's hex"))
    write_file("s/2027-01-02.day", jan_2)
    write_file("s/2072-03-01.day", far_ahead)
    remove_file("s/stamp")
    scene()
  })
}

test "a store with no stamp opens, and is guarded from its next change on" with scenarios {
  with_first_version_store(() => {
    unstamped = current_catalog()
    expect output_of("read") == "{jan_2}{far_ahead}"
    if each(true, false) {
      expect output_of("expire") == "size 70 bytes\n"
      expect current_catalog() == unstamped
    }

    if each(true, false) { fill_disk() }
    _ = output_of("hold audit 2027-01-02")
    check_out_of_date(unstamped)
    expect output_of("release audit") == "released audit\n"
  })
}

test "whatever fails, a store's first stamp doesn't lock it" with scenarios {
  with_first_version_store(() => {
    check_all_or_nothing("s add", input: jan_3, reads: ["s status", "s read"])
  })
}

test "a far day that a store already has stays, takes more and counts toward the quota"
    with scenarios {
  with_first_version_store(() => {
    expect output_of("add 2072-03-01T09:00:00Z south 171") == "added 1 reading\n"
    _ = output_of("limits --quota 100")
    expect flues("expire") == complaint(
      4,
      "still over quota by 5 bytes: what's left is held, or from today on",
      stdout: "size 105 bytes, over quota by 5\n",
    )
  })
}

test "a hold that's already named like a date stays, and can be released" with scenarios {
  with_first_version_store(() => {
    expect flues("hold 2027-01-01 2027-01-03").exit_code == 2
    _ = output_of("limits --max-age 0")
    expect output_of("expire") == "size 70 bytes\n"
    expect output_of("status").contains("hold 2027-01-01: 2027-01-02\n")

    expect output_of("release 2027-01-01") == "released 2027-01-01\n"
    expect output_of("expire") == "expired 2027-01-02\nsize 35 bytes\n"
  })
}

// The catalog as earlier versions saved it. Before `check`, a day had just one extent.
data OlderCatalog<T> {
  limits: Limits,
  kept: Map<Day, T>,
  expired: Set<Day>,
  holds: List<Hold>,
  follows: Stamp?,
}

OlderCatalog<T: Bytes<For>> is Bytes { is_saved = true }

type Version = before_stamps | before_check | with_parts

// It has a reading for each of the last days before today, and some before those have expired.
data OlderStore { version: Version, kept: Int, expired: Int = 0, holds: List<Hold> = [] }

fn OlderStore.encode<T: Bytes<bytes.Anywhere>>(self, kept_day: fn(Extent) -> T) -> List<u8> {
  body = bytes.encode(OlderCatalog {
    limits: Limits { max_age_days: @kept - 1, quota_bytes: 1 << 30 },
    kept: Map.of(List.filled_by(@kept, at => days_ago(@kept - at)), day => {
      (day, kept_day(Extent { readings: 1, bytes: 35, checksum: crc.crc32(0, line_on(day)) }))
    }),
    expired: Set.of(List.filled_by(@expired, at => days_ago(@kept + @expired - at))),
    holds: @holds,
    follows: if @version is :before_stamps {
      none
    } else {
      Stamp { digest: List.filled(32, u8(0)) }
    },
  })

  concat([crc.crc32(0, body).le_bytes(), body])
}

fn OlderStore.catalog(self) -> List<u8> {
  if @version is :with_parts {
    @encode(extent => KeptDay { parts: [extent] })
  } else {
    @encode(extent => extent)
  }
}

// Writes the files that its version left while there was room.
fn OlderStore.write(self) {
  for ago in 1..=@kept { write_file("s/{days_ago(ago)}.day", line_on(days_ago(ago))) }
  saved = @catalog()
  write_file("s/catalog", saved)
  write_file("s/stamp", "{codec.hex(sha256.sha256(saved))}\n")
  if @version is :before_stamps { remove_file("s/stamp") }
  write_file("s/reserve", "r".repeat(saved.size.round_up(block_size) + block_size))
}

test "a store from before check can hold and expire on a full disk" with scenarios {
  with_store(roomy, () => {
    count = each(730, 460, 1095, 3650)
    OlderStore { version: :before_check, kept: count }.write()
    disk = disk_that_fills_now()
    if each(false, true) { _ = disk.output_of("hold audit-17 2027-01-01") }
    expect disk.output_of("expire") == "expired {days_ago(count)}\nsize {(count - 1) * 35} bytes\n"
  })
}

fn hold_of_today(name_size: Int) -> Hold {
  Hold { name: "x".repeat(name_size), period: Period { first: days_ago(0), last: days_ago(0) } }
}

type KeptCount = Int where 6 <= it <= 600
type ExpiredCount = Int where 0 <= it <= 2000

// Past the end of a block, the catalog got there by a hold on the full disk, and kept that block.
type BytesPastBlock = Int where -60 <= it <= 60

test "any earlier version's store can make room on a full disk, even if that version couldn't" (
  version: Version,
  kept: KeptCount,
  expired: ExpiredCount,
  past_block: BytesPastBlock,
) with scenarios {
  with_store(roomy, () => {
    var older = OlderStore { version, kept, expired, holds: [hold_of_today(300)] }
    size = older.catalog().size
    block_end = (size + 60).round_up(block_size)
    older.holds = [hold_of_today(300 + block_end + past_block - size)]
    older.write()
    if past_block > 0 { write_file("s/reserve", "r".repeat(block_end)) }

    disk = disk_that_fills_now()
    if past_block > 0 and each(true, false) { remove_file("s/reserve") }  // A failure lost it.

    // A stopped store has room for its first stamp only once a change has made its catalog smaller.
    expect disk.flues("release nobody")
      == if version is :before_stamps and past_block > 0 {
        complaint(3, "s/catalog: the disk is full")
      } else {
        complaint(1, "there's no hold named nobody")
      }

    disk.check_can_make_room()
    _ = disk.output_of("release {older.holds[0].name}")
  })
}

test "a command that changes nothing doesn't spend a stopped store's last block on a stamp"
    with scenarios {
  with_store(roomy, () => {
    OlderStore { version: :before_stamps, kept: 6, holds: [hold_of_today(3900)] }.write()
    expect block_size < size_of("s/catalog") <= block_size + 60
    write_file("s/reserve", "r".repeat(block_size))
    disk = disk_that_fills_now()
    expect disk.flues("limits --max-age 5") == complaint(3, "s/catalog: the disk is full")
    disk.check_can_make_room()
  })
}

test "a store that a hold had stopped can expire, with or without a day to take" with scenarios {
  with_store(roomy, () => {
    day = days_ago(5)
    holds: List<Hold> = [Hold { name: "audit-17", period: Period { first: day, last: day } }]
    OlderStore { version: :with_parts, kept: 339, holds }.write()
    expect size_of("s/catalog") == 12_315
    write_file("s/reserve", "r".repeat(3 * block_size))
    disk = disk_that_fills_now()
    remove_file("s/reserve")

    set_clock("2027-01-05T12:00:00Z")
    stopped = current_catalog()
    expect disk.output_of("expire") == "size {339 * 35} bytes\n"
    expect current_catalog() == stopped

    set_clock("2027-01-06T12:00:00Z")
    expect disk.output_of("expire").starts_with("expired {days_ago(339)}\n")
  })
}

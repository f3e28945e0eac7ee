// Clears away the day files, and the ends of them, that the catalog doesn't confirm.
import io
import ./catalog { Catalog, DayFile, Extent }
import ./day_file { DamagedDay, confirmed_bytes, file_named, open_at, path }
import ./days { Day }
import ./locking { LockedFolder }

pub type Scope = all_days | just(Set<Day>)

pub fn Scope.has(self, day: Day) -> Bool {
  match self {
    :all_days => true
    :just(chosen) => chosen.has(day)
  }
}

spec fn has_swept(named: DayFile?, catalog: Catalog, scope: Scope) -> Bool {
  if named is some(file) and scope.has(file.day) {
    if catalog.extent_of(file) is not none { trim(_, file) called } else { delete(_, file) called }
  }
}

// Deletes all that the catalog doesn't have: the files of expired days, those that a restore has
// replaced, and what an unfinished command wrote. The catalog has to be durable, or a power cut
// could bring back one that has more.
// Returns what went wrong, since one bad file mustn't keep the others on the disk.
pub fn sweep(folder: LockedFolder, catalog: Catalog, scope: Scope) -> List<io.Error> {
  claim before delete(_, file) { catalog.extent_of(file) is none }
  claim never uses io.remove except [delete, move_into_place]

  // Every day's file gets its turn, whatever goes wrong with the others.
  claim io.list_names failed
    or (last io.list_names(listed) returned names
      and listed == folder.path
      and every name in names { has_swept(file_named(name), catalog, scope) })

  // And no file that stays goes unreported.
  claim not result.is_empty() or (io.list_names never failed and delete never failed)

  var errors = List<io.Error>()
  for day, kept in catalog.kept {
    if kept.first_number == 0 or not scope.has(day) { continue }
    restored = DayFile { day, number: kept.first_number }
    move_into_place(folder, restored, kept.parts[0]) catch error { errors.push(error) }
  }

  names = io.list_names(folder.path) catch error { return errors + [error] }
  for at, name in names {
    invariant every done in names[..at] { has_swept(file_named(done), catalog, scope) }

    file = file_named(name) else continue
    if not scope.has(file.day) { continue }
    if catalog.extent_of(file) is some(extent) {
      trim(folder, file, extent) catch error { errors.push(error) }
    } else {
      delete(folder, file) catch error { errors.push(error) }
    }
  }

  errors
}

// Gives a restored file its day's plain name, unless it has that already or has been damaged since.
fn move_into_place(folder: LockedFolder, restored: DayFile, extent: Extent) {
  spec plain = DayFile { day: restored.day, number: 0 }

  // What has that name gives way only to a file that has just been verified.
  claim never uses files except [files.read, io.rename, io.remove]
  claim before io.rename(source, target, _) {
    confirmed_bytes(folder.path, restored, extent) returned _
      and source == path(folder.path, restored)
      and target == path(folder.path, plain)
  }

  claim before io.remove(removed, _) { io.rename failed and removed == path(folder.path, plain) }

  _ = confirmed_bytes(folder.path, restored, extent) catch DamagedDay(_) { return }
  from = path(folder.path, restored)
  to = path(folder.path, DayFile { day: restored.day, number: 0 })
  io.rename(from, to) catch io.Error { reason: :is_folder, .. } {
    io.remove(to)  // This takes only an empty folder.
    io.rename(from, to)
  }
}

fn delete(folder: LockedFolder, file: DayFile) {
  claim never uses files except [io.remove]
  claim before io.remove(removed, _) { removed == path(folder.path, file) }

  io.remove(path(folder.path, file))
}

fn trim(folder: LockedFolder, file: DayFile, extent: Extent) {
  stat = io.stat(path(folder.path, file)) else return
  if stat.size <= extent.bytes { return }

  // If the file is longer because someone has edited it, its end may have confirmed readings.
  _ = confirmed_bytes(folder.path, file, extent) catch DamagedDay(_) { return }
  var log = open_at(folder, file, extent.bytes)
  log.sync()
}

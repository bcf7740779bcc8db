// Commands take turns at the study, by locks that each holds for a moment.
import io
import ./place { Place }

// A turn takes milliseconds, so a wait this long means that its holder is stuck.
internal const lock_wait = 30s

// The study and the key are only ever saved in here, one process at a time, so each change sees all
// that came before it.
internal fn in_turn_to_write<R: Owned, E>(place: Place, work: fn() -> R fails E) -> R {
  _locks = lock_to_write(place)
  work()
}

// Readers can share a turn.
internal fn in_turn_to_read<R: Owned, E>(place: Place, work: fn() -> R fails E) -> R {
  _locks = lock_to_read(place)
  work()
}

// It takes two locks to keep the others out. On a network disk, a folder's lock may only hold on
// one machine. A file's holds on all of them, but only until somebody removes the file.
type Locks { _file: io.File, _folder: io.Lock? }

fn lock_to_write(place: Place) -> Locks {
  deadline = Clock.monotonic() + lock_wait

  // The file has the usual permissions, unlike io.lock's, so booths can run as different users.
  file = place.folder.open_to_write(place.resolve("study.lock"), durable: false)
  file.lock(lock_wait)
  whole = place.folder.lock(deadline - Clock.monotonic())

  // The last holder may have died between its rename and its sync. Without this, an answer such as
  // "you've already finished" could be undone by a power cut.
  place.folder.sync()
  Locks { _file: file, _folder: whole }
}

// This works in a read-only folder too. A reader can't undo a save, so the file's lock is enough.
fn lock_to_read(place: Place) -> Locks {
  file = place.folder.open(place.resolve("study.lock")) catch io.Error { reason: :missing, .. } {
    return lock_to_write(place)
  }

  file.lock(lock_wait, shared: true)
  Locks { _file: file, _folder: none }
}

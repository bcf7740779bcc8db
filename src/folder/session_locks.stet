// Each session has an empty file, which its booth keeps locked. The kernel drops a lock when its
// process ends, however that happens. So the file shows whether the booth is running, and a booth
// that crashes has nothing to clean up.
import io
import ./place { Place }
import ./turns { lock_wait }

fn sessions_folder(place: Place) -> Text { place.resolve("study-sessions") }
fn session_file(place: Place, session: Size) -> Text { "{sessions_folder(place)}/{session}.lock" }

internal fn lock_session(place: Place, session: Size) -> io.File {
  place.folder.make_folders(sessions_folder(place), durable: false)
  file = place.folder.open_to_write(session_file(place, session), durable: false)
  file.lock(lock_wait)
  file
}

// The probe takes a shared lock, so that two readers can't mistake each other for a booth.
internal fn is_running(place: Place, session: Size) -> Bool {
  // A lock that's held means a running booth, and no other failure does.
  claim if succeeds {
    result == (io.File.lock failed io.Error { reason: :busy, .. })
  }

  file = place.folder.open(session_file(place, session)) catch io.Error { reason: :missing, .. } {
    return false
  }

  file.lock(0s, shared: true) catch io.Error { reason: :busy, .. } { return true }
  false
}

// The shared folder, which is all that the processes have in common. Each thing in it has a module
// here.
//
//   study.json       study_file     the plan and the tasters, always replaced whole
//   study-key.json   key_file       the products' names, which only the leader's account can read
//   study.lock       turns          held for a moment by whoever is reading or changing the study
//   study-sessions/  session_locks  an empty file for each session, which its booth keeps locked
import file_details
import io

pub table Problem | message: Str {
  no_study        | "there's no study in that folder"
  has_study       | "that folder already has a study"
  damaged_study   | "study.json is damaged, or is from a newer version"
  damaged_key     | "study-key.json is damaged, or is from another study"
  replaced_study  | "the study was replaced during this session"
}

// The study and its locks are reached through the open folder. If that's moved in the middle of a
// turn, the turn still sees one study, and doesn't save it in whatever has taken the folder's
// place.
pub type Place { internal path: Path, internal folder: io.Folder }

pub fn open_study(path: Path) -> Place {
  folder = io.Folder.open_to_edit(path) catch io.Error { reason: :missing | :not_folder, .. } {
    fail Problem.no_study
  }

  place = Place { path, folder }
  if not place.has_study() { fail Problem.no_study }
  place
}

// Opens the folder for a new study.
internal fn open_or_make(path: Path) -> Place {
  io.make_folders(path)
  Place { path, folder: io.Folder.open_to_edit(path) }
}

internal fn Place.has_study(self) -> Bool { @folder.exists("study.json") }

// An open folder follows no link, and any name in it may be one to somewhere else in there.
internal fn Place.resolve(self, name: Str) -> Text {
  if @folder.stat(name)?.kind != :link { return name }
  file_details.resolve_inside_text(@path, name, :follow)
}

// Whether the path still leads to the folder that was opened.
internal fn Place.is_current(self) -> Bool {
  opened = @folder.stat() else return false
  io.stat(@path) is some(there) and there.is_same_file(opened)
}

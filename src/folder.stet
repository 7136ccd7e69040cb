// The files of one performance.
import file_details
import io
import system
import unix
import ./failure { Failure }
import ./show { Slot }

// A socket's relative path can have 103 bytes, and the rest are for the names in the folder.
const max_relative_bytes = 56

pub type Folder { pub readonly path: Path }

// The journal holds commands that the daemon will run, so nobody else may be able to replace it.
pub fn Folder.open(path: Path) -> Folder {
  claim if succeeds {
    last file_details.metadata returned some(details)
      and last Process.user returned user
      and details.user == user
      and (details.mode & 0o020) == 0
      and (details.mode & 0o002) == 0
  }

  details = file_details.metadata(path, true) else fail io.error(path, :missing)
  if details.user != Process.user() or (details.mode & 0o022) != 0 {
    fail Failure { message: "{path.display()} has to be yours, and writable only by you" }
  }

  Folder { path }
}

pub fn Folder.create(path: Path) -> Folder {
  // It's better to hear of this now than when a cue with a long name fails to start.
  name = path.display()
  if not name.starts_with("/") and name.size > max_relative_bytes {
    fail Failure { message: "a folder with such a long name has to be given by its absolute path" }
  }

  // Once there's a journal, the folders have been synced. To sync them again would keep a daemon
  // from restarting on a failing disk, and so from taking an abort.
  is_new = not (io.exists(journal_in(path)) and io.exists("{path}/takes"))
  if is_new { io.make_private_folders(path) }
  folder = Folder.open(path)
  if is_new { io.make_private_folders("{folder.path}/takes") }
  folder
}

// A report runs no commands, so it can be made from any folder whose journal can be read.
pub fn journal_in(path: Path) -> Path { "{path}/standby.journal" }

pub fn Folder.journal(self) -> Path { journal_in(@path) }
pub fn Folder.socket(self) -> Path { "{@path}/standby.sock" }

// The files of the keeper that a cue has now.
pub fn Folder.files_of(self, slot: Slot) -> TakeFiles {
  // A retry has new ones, or the last try's ending could be taken for its own.
  retry = if slot.retries > 0 { "-{slot.retries}" } else { "" }
  suffix = if slot.phase is :cleaning { "-cleanup{retry}" } else { "" }
  TakeFiles { folder: @path, name: "{slot.cue.name}-{slot.takes}{suffix}" }
}

pub fn Folder.files_of_next_take(self, slot: Slot) -> TakeFiles {
  TakeFiles { folder: @path, name: "{slot.cue.name}-{slot.takes + 1}" }
}

fn Folder.names_of_takes(self) -> List<Text> {
  io.list_names("{@path}/takes") catch io.Error { reason: :missing, .. } { List<Text>() }
}

// One whose journal has been lost still does.
pub fn Folder.holds_performance(self) -> Bool {
  not @names_of_takes().is_empty() or (io.stat(@journal())?.size else 0) > 0
}

// Each take whose effect may be running, after the name of its cue. That's none of the keepers that
// only run a cleanup.
pub fn Folder.takes_with_sockets(self) -> List<(Text, TakeFiles)> {
  @names_of_takes().filter_map(file => {
    name = try file.strip_suffix(".sock")
    if name.contains("-cleanup") { return none }
    (copy name.cut('-').0, TakeFiles { folder: @path, name })
  })
}

// The files of one keeper. `folder` is the performance's.
pub data TakeFiles { folder: Path, name: Text }

pub fn TakeFiles.socket(self) -> Path { "{@folder}/takes/{@name}.sock" }
pub fn TakeFiles.log(self) -> Path { "{@folder}/takes/{@name}.log" }
pub fn TakeFiles.ending(self) -> Path { "{@folder}/takes/{@name}.end" }

// The socket is made before the keeper, and only removed once the ending is there.
pub fn TakeFiles.may_have_started(self) -> Bool {
  io.exists(@socket()) or io.exists(@log()) or io.exists(@ending())
}

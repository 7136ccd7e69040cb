// The files of one performance.
import clock
import file_details
import io
import system
import unix
import ./failure { Failure }
import ./show { Slot }

// A socket's relative path can have 103 bytes, and the rest are for the names in the folder.
const max_relative_bytes = 56

const id_digits = 6

pub type Folder { pub readonly path: Path }

// The journal holds commands that the daemon will run, so nobody else may be able to replace it.
pub fn Folder.open(path: Path) -> Folder {
  claim if succeeds {
    last file_details.metadata returned some(details)
      and last Process.user returned user
      and details.user == user
      and (details.mode & 0o020) == 0
      and (details.mode & 0o002) == 0
  }

  details = file_details.metadata(path, true) else fail io.error(path, :missing)
  if details.user != Process.user() or (details.mode & 0o022) != 0 {
    fail Failure { message: "{path.display()} has to be yours, and writable only by you" }
  }

  Folder { path }
}

pub fn Folder.create(path: Path) -> Folder {
  // It's better to hear of this now than when a cue with a long name fails to start.
  name = path.display()
  if not name.starts_with("/") and name.size > max_relative_bytes {
    fail Failure { message: "a folder with such a long name has to be given by its absolute path" }
  }

  // Once there's a journal, the folders have been synced. To sync them again would keep a daemon
  // from restarting on a failing disk, and so from taking an abort.
  is_new = not (io.exists(journal_in(path)) and io.exists("{path}/takes"))
  if is_new { io.make_private_folders(path) }
  folder = Folder.open(path)
  if is_new { io.make_private_folders("{folder.path}/takes") }
  folder
}

// A report runs no commands, so it can be made from any folder whose journal can be read.
pub fn journal_in(path: Path) -> Path { "{path}/standby.journal" }

pub fn Folder.journal(self) -> Path { journal_in(@path) }
pub fn Folder.socket(self) -> Path { "{@path}/standby.sock" }

fn Folder.names_of_takes(self) -> List<Text> { names_in("{@path}/takes") }

fn names_in(path: Path) -> List<Text> {
  io.list_names(path) catch io.Error { reason: :missing, .. } { List<Text>() }
}

// One whose journal has been lost still does.
pub fn Folder.holds_performance(self) -> Bool {
  not @names_of_takes().is_empty() or (io.stat(@journal())?.size else 0) > 0
}

// How a performance's keepers have their files.
pub type Layout =
  // A keeper may outlive its folder, and another performance may then have that path. So it only
  // reaches its files by way of takes/ID, which has a random name. That isn't kept in the journal,
  // since an abort with no daemon has to find it too.
  | with_id(Text)
  // This is only for picking up a performance that was begun before there were IDs. Its files are
  // in takes/ itself, and the keepers which that version started never say their progress.
  | older

pub fn Layout.of(id: Text?) -> Layout {
  if id is some(name) { :with_id(name) } else { :older }
}

// The files of all of a performance's keepers.
pub data Takes { folder: Path, layout: Layout }

// A new performance looks like an older one until `Takes.give_id`.
pub fn Folder.takes(self) -> Takes {
  for name in @names_of_takes() {
    if name.size == id_digits
        and name.parse_digits(36) is not none
        and io.stat("{@path}/takes/{name}")?.kind == :folder {
      return Takes { folder: @path, layout: :with_id(name) }
    }
  }

  Takes { folder: @path, layout: :older }
}

pub fn Takes.give_id(edit self) {
  if @layout is :older {
    @layout = :with_id(clock.random_id(36.pow(id_digits)).to_radix(36, id_digits))
  }

  io.make_private_folders(@home())
}

fn Takes.home(self) -> Path {
  match @layout {
    :with_id(id) => "{@folder}/takes/{id}"
    :older => "{@folder}/takes"
  }
}

// The files of the keeper that a cue has now.
pub fn Takes.files_of(self, slot: Slot) -> TakeFiles {
  // A retry has new ones, or the last try's ending could be taken for its own.
  retry = if slot.retries > 0 { "-{slot.retries}" } else { "" }
  suffix = if slot.phase is :cleaning { "-cleanup{retry}" } else { "" }
  TakeFiles { takes: self, name: "{slot.cue.name}-{slot.takes}{suffix}" }
}

pub fn Takes.files_of_next(self, slot: Slot) -> TakeFiles {
  TakeFiles { takes: self, name: "{slot.cue.name}-{slot.takes + 1}" }
}

// Each take whose effect may be running, after the name of its cue. That's none of the keepers that
// only run a cleanup.
pub fn Takes.with_sockets(self) -> List<(Text, TakeFiles)> {
  names_in(@home()).filter_map(file => {
    name = try file.strip_suffix(".sock")
    (cue, take_number) = name.cut('-')
    if take_number?.to_int() is none { return none }
    (copy cue, TakeFiles { takes: self, name })
  })
}

// The files of one keeper.
pub data TakeFiles { takes: Takes, name: Text }

pub fn TakeFiles.socket(self) -> Path {
  name: Text = match @takes.layout {
    :with_id(_) => @name.replace("-cleanup", "c")  // This leaves the ID its room in the path.
    :older => @name
  }

  "{@takes.home()}/{name}.sock"
}

// She reads the logs, so they're in takes/ itself.
fn TakeFiles.log(self) -> Path { "{@takes.folder}/takes/{@name}.log" }

// This fails if another performance has the path by now.
pub fn TakeFiles.open_log(self) -> io.File {
  logs = io.Folder.open_to_edit("{@takes.folder}/takes")
  if @takes.layout is :with_id(id) and not logs.exists(id) { fail logs.error(id, :missing) }
  logs.open_to_write("{@name}.log", durable: false)
}

pub fn TakeFiles.ending(self) -> Path { "{@takes.home()}/{@name}.end" }

// The socket is made before the keeper, and only removed once the ending is there.
pub fn TakeFiles.may_have_started(self) -> Bool {
  io.exists(@socket()) or io.exists(@log()) or io.exists(@ending())
}

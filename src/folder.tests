import system { FakeDisk }
import unix { FakeProcess }

with Fs, Disk, FileInfo, FileControl = FakeDisk.new(), Process = FakeProcess.new()

test "a folder that others can write is refused, and one that they can only read isn't" {
  io.make_folders("night")
  file_details.chmod("night", each(0o720, 0o702, 0o1777))
  expect Folder.open("night") fails Failure {
    message: "night has to be yours, and writable only by you",
  }

  expect Folder.create("night") fails Failure {
    message: "night has to be yours, and writable only by you",
  }

  file_details.chmod("night", 0o755)
  expect Folder.create("night") succeeds
}

test "another user's folder is refused" {
  io.make_private_folders("night")
  Process.own_user = 1000
  expect Folder.open("night") fails Failure {
    message: "night has to be yours, and writable only by you",
  }
}

test "nobody else can reach the keepers' sockets" {
  io.make_folders("night")
  _ = Folder.create("night")
  expect file_details.metadata("night/takes", true).map(details => details.mode & 0o777) == 0o700
}

test "a keeper that's slow to start leaves no log in the next performance's folder" {
  var earlier = Folder.create("night").takes()
  earlier.give_id()
  files = TakeFiles { takes: earlier, name: "1-1" }
  expect files.open_log() succeeds
  io.rename("night", "aside")

  var later = Folder.create("night").takes()
  later.give_id()
  expect files.open_log() fails io.Error { reason: :missing, .. }
  expect not io.exists(files.log()) and Folder.open("night").takes().layout == later.layout
}

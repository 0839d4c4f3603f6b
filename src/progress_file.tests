import system { FakeDisk }
import ./app { App }

with Fs, Disk, FileInfo, FileControl = FakeDisk.new()

fn with_credit(credit: Int) -> Progress { Progress { ..App.new(1).progress(), credit } }

fn ProgressFile.save_credit(edit self, credit: Int) { @save(progress.encode(with_credit(credit))) }

fn opened_with_credit(credit: Int) -> ProgressFile {
  var file = ProgressFile.open("mine")
  file.save_credit(credit)
  file
}

fn saved_credit() -> Int? { progress.decode(io.read("mine"))?.credit }

test "a missing file has no progress, and a saved one has the last" {
  expect ProgressFile.open("mine").read() is none
  _ = opened_with_credit(1)
  _ = opened_with_credit(2)
  expect ProgressFile.open("mine").read() == with_credit(2)
  expect io.list_names(".") == ["mine"]
}

test "a file is in use through every save, and by any of its names" {
  file_details.make_symlink("mine", "link")
  var file = ProgressFile.open(if each(true, false) { "mine" } else { "link" })
  for credit in 1..=3 {
    file.save_credit(credit)
    expect ProgressFile.open("mine") fails io.Error { reason: :busy, .. }
    expect ProgressFile.open("link") fails io.Error { reason: :busy, .. }
    expect saved_credit() == credit
  }
}

test "of two tutors that find the file missing, only one saves" {
  var first = ProgressFile.open("mine"), second = ProgressFile.open("mine")
  first.save_credit(1)
  expect second.save_credit(2) fails io.Error { reason: :busy, .. }
  expect saved_credit() == 1
}

test "a file that's removed is made again, and a copy of it is taken over" {
  var file = opened_with_credit(1)
  if each(true, false) { io.remove("mine") } else { io.save("mine", io.read("mine")) }
  file.save_credit(2)
  expect saved_credit() == 2
  expect ProgressFile.open("mine") fails io.Error { reason: :busy, .. }
}

test "other progress that has taken the file's place isn't overwritten" {
  var file = opened_with_credit(1)
  io.remove("mine")
  _ = opened_with_credit(5)
  expect file.save_credit(2) fails io.Error { reason: :changed, .. }
  expect saved_credit() == 5
}

test "a full disk leaves the old file, still locked, and nothing else" {
  var file = opened_with_credit(1)
  Fs.free_bytes = 10
  expect file.save_credit(2) fails io.Error { reason: :full, .. }
  expect saved_credit() == 1 and io.list_names(".") == ["mine"]
  expect ProgressFile.open("mine") fails io.Error { reason: :busy, .. }
}

test "whichever change fails, the file is whole and the next save works" {
  var file = opened_with_credit(1)
  Fs.failing_changes = [Fs.changes_tried + each(0..10)]
  file.save_credit(2) catch _ { expect saved_credit() is some(1 | 2) }
  Fs.failing_changes = []
  file.save_credit(3)
  expect saved_credit() == 3
}

test "a power cut loses at most the save in hand" {
  var file = opened_with_credit(1), saved = 1
  Disk.power_loss_after = each(0..20)
  for credit in 2..=3 {
    file.save_credit(credit) catch _ { break }
    saved = credit
  }

  Disk.restart(each(0..10))
  expect saved_credit() is some(credit) and saved <= credit <= saved + 1
}

test "a file that can't be written is still read, and isn't replaced" {
  _ = opened_with_credit(1)
  file_details.chmod("mine", 0o444)
  var file = ProgressFile.open("mine")
  expect file.read() == with_credit(1)
  expect file.save_credit(2) fails io.Error { reason: :denied, .. }
  expect saved_credit() == 1
}

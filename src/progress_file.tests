import system { FakeDisk }
import ./app { App }

with Fs, Disk, FileInfo, FileControl = FakeDisk.new()

fn with_credit(credit: Int) -> Progress { Progress { ..App.new(1).progress(), credit } }

fn ProgressFile.save_credit(edit self, credit: Int) { @save(progress.encode(with_credit(credit))) }

fn opened_with_credit(credit: Int) -> ProgressFile {
  var file = ProgressFile.open("mine")
  file.save_credit(credit)
  file
}

fn saved_credit() -> Int? { progress.decode(io.read("mine"))?.credit }

test "a missing file has no progress, and a saved one has the last" {
  expect ProgressFile.open("mine").read() is none
  _ = opened_with_credit(1)
  _ = opened_with_credit(2)
  expect ProgressFile.open("mine").read() == with_credit(2)
  expect io.list_names(".") == ["mine"]
}

test "a file is in use through every save, and by any of its names" {
  file_details.make_symlink("mine", "link")
  var file = ProgressFile.open(if each(true, false) { "mine" } else { "link" })
  for credit in 1..=3 {
    file.save_credit(credit)
    expect ProgressFile.open("mine") fails io.Error { reason: :busy, .. }
    expect ProgressFile.open("link") fails io.Error { reason: :busy, .. }
    expect saved_credit() == credit
  }
}

test "of two tutors that find the file missing, only one saves" {
  var first = ProgressFile.open("mine"), second = ProgressFile.open("mine")
  first.save_credit(1)
  expect second.save_credit(2) fails io.Error { reason: :busy, .. }
  expect saved_credit() == 1
}

test "a file that's removed is made again, and a copy of it is taken over" {
  var file = opened_with_credit(1)
  if each(true, false) { io.remove("mine") } else { io.save("mine", io.read("mine")) }
  file.save_credit(2)
  expect saved_credit() == 2
  expect ProgressFile.open("mine") fails io.Error { reason: :busy, .. }
}

test "other progress that has taken the file's place isn't overwritten" {
  var file = opened_with_credit(1)
  io.remove("mine")
  _ = opened_with_credit(5)
  expect file.save_credit(2) fails io.Error { reason: :changed, .. }
  expect saved_credit() == 5
}

// What something else may put in the file. Most are close to what the tutor last read or saved.
type Intrusion = the_same | one_bit_off(u16) | cut_short(u16) | added_to | first_version | text

fn Intrusion.bytes(self, seen: [u8]) -> List<u8> {
  var contents = copy seen
  match self {
    :the_same => {}
    :one_bit_off(at) => contents[Int(at) % seen.size] ^= 1
    :cut_short(size) => contents.truncate(Int(size) % seen.size)
    :added_to => contents.push(0)
    :first_version => contents = progress.encode(with_credit(0))
    :text => contents = copy "my notes".bytes
  }

  contents
}

type Event = save | remove | write_in_place(Intrusion) | replace(Intrusion)
type Events = List<Event> where it.size <= 12

test "a save replaces just what this tutor last read or saved" (was_there: Bool, events: Events) {
  var latest = with_credit(0), seen = progress.encode(latest)
  if was_there { io.save("mine", seen) }
  var file = ProgressFile.open("mine")
  if not was_there { file.save(seen) }

  for event in events + [Event.save] {
    match event {
      :remove => io.remove("mine")
      :write_in_place(intrusion) => Fs.files["mine"] = intrusion.bytes(seen)
      :replace(intrusion) => io.save("mine", intrusion.bytes(seen))
      :save => {
        latest.credit += 1
        contents = progress.encode(latest)
        if Fs.files.get("mine") is some(found) and found != seen {
          expect file.save(contents) fails io.Error { reason: :changed, .. }
          expect io.read("mine") == found
        } else {
          file.save(contents)
          expect io.read("mine") == contents
          seen = contents
        }

        expect io.list_names(".") == ["mine"]
      }
    }
  }
}

test "a full disk leaves the old file, still locked, and nothing else" {
  var file = opened_with_credit(1)
  Fs.free_bytes = 10
  expect file.save_credit(2) fails io.Error { reason: :full, .. }
  expect saved_credit() == 1 and io.list_names(".") == ["mine"]
  expect ProgressFile.open("mine") fails io.Error { reason: :busy, .. }
}

test "whichever change fails, the file is whole and the next save works" {
  var file = opened_with_credit(1)
  Fs.failing_changes = [Fs.changes_tried + each(0..10)]
  file.save_credit(2) catch _ { expect saved_credit() is some(1 | 2) }
  Fs.failing_changes = []
  file.save_credit(3)
  expect saved_credit() == 3
}

test "a power cut loses at most the save in hand" {
  var file = opened_with_credit(1), saved = 1
  Disk.power_loss_after = each(0..20)
  for credit in 2..=3 {
    file.save_credit(credit) catch _ { break }
    saved = credit
  }

  Disk.restart(each(0..10))
  expect saved_credit() is some(credit) and saved <= credit <= saved + 1
}

test "a file that can't be written is still read, and isn't replaced" {
  _ = opened_with_credit(1)
  file_details.chmod("mine", 0o444)
  var file = ProgressFile.open("mine")
  expect file.read() == with_credit(1)
  expect file.save_credit(2) fails io.Error { reason: :denied, .. }
  expect saved_credit() == 1
}

// The file that progress is kept in, which one tutor at a time may use.
//
// The lock is on the file itself, so it holds by whatever name the file is reached, and no other
// file is needed. A save puts a new file in its place, which is locked before it gets the name.
import file_details
import io
import system { Overwrite }
import ./progress { Progress }

pub type ProgressFile { pub readonly path: Path, held: Held? }

// The locked file, and the exact bytes that this tutor last read from it or saved in it, which a
// failed save doesn't change. The lock only keeps out other tutors, so the file may hold something
// else by now.
type Held { file: io.File, last_seen: List<u8> }

pub data NotProgress {}

// The file may be missing. Fails with `busy` if another tutor is using it.
pub fn ProgressFile.open(take path: Path) -> ProgressFile {
  if io.stat(path) is none { return ProgressFile { path, held: none } }
  file = open_locked(path)

  // A file that was named by mistake could be huge.
  if file.read_exact(0, progress.heading.size) != progress.heading.bytes { fail NotProgress {} }
  ProgressFile { path, held: Held { last_seen: file.read_all(), file } }
}

fn open_locked(path: Path) -> io.File {
  // Only a writer can take an exclusive lock. A shared one still keeps out any tutor that can save.
  var file = file_details.open_regular_file(path), is_read_only = false
  file = io.open_to_write(path, create: false) catch io.Error { reason: :denied | :read_only, .. } {
    is_read_only = true
    file
  }

  file.lock(0s, shared: is_read_only)

  // Another tutor may have saved since the file was opened, and so let go of this one.
  if not has_name(file, path) { fail file.error(:busy) }
  file
}

fn has_name(file: io.File, path: Path) -> Bool {
  io.stat(path) is some(named) and named.is_same_file(file.stat())
}

// Returns none if the file was missing.
pub fn ProgressFile.read(self) -> Progress? {
  held = try @held
  progress.decode(held.last_seen) else fail NotProgress {}
}

pub fn ProgressFile.is_folder_missing(self) -> Bool {
  file_details.with_parent(@path, (_, _) => false) catch e { e.reason is :missing | :not_folder }
}

// A kill or a power cut leaves the old file or the new one. Fails with `changed` if the file holds
// anything but what this tutor last read or saved.
pub fn ProgressFile.save(edit self, contents: [u8]) {
  is_new = io.stat(@path) is none
  if not is_new { @hold_unchanged() }

  // Writing takes a while, so this looks again at the last moment.
  target = file_details.resolve_link(@path)
  file = save_locked(target, contents, if is_new { :nothing } else { :writable }, () => {
    if not is_new { @hold_unchanged() }
  })

  @held = Held { file, last_seen: contents }
  io.sync_parent(target)
}

// Makes sure that the file which has the name is locked, and is as this tutor last saw it.
fn ProgressFile.hold_unchanged(edit self) {
  edit held = @held else fail io.error(@path, :busy)
  if has_name(held.file, @path) { return check_contents(held.file, held.last_seen) }
  named = open_locked(@path)
  check_contents(named, held.last_seen)
  held.file = named
}

fn check_contents(file: io.File, expected: [u8]) {
  if file.size() != expected.size or file.read_all() != expected { fail file.error(:changed) }
}

// `io.save` would leave the new file unlocked for a moment, when a second tutor could take it.
fn save_locked(
  path: Path,
  contents: [u8],
  overwrite: Overwrite,
  last_check: fn() fails io.Error,
) -> io.File {
  file_details.with_parent(path, (folder, name) => {
    draft = match Disk.draft(folder.handle, system.raw_name_bytes(name), overwrite, none) {
      :ok(handle) => io.File.of(handle, name)
      :failed(reason) => fail reason
    }

    publish(draft, contents, last_check) catch e {
      _ = Disk.unlink(draft.handle)
      fail e
    }

    draft
  })
}

fn publish(draft: io.File, contents: [u8], last_check: fn() fails io.Error) {
  draft.add(contents)
  draft.sync()
  draft.lock(0s)
  last_check()
  match Disk.publish(draft.handle, even_if_canceled: true, stays_open: true) {
    :done => {}
    :failed(reason) => fail draft.error(reason)
    else => fail draft.error(:other)
  }
}

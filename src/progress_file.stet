// The file that progress is kept in, which one tutor at a time may use.
//
// The lock is on the file itself, so it holds by whatever name the file is reached, and no other
// file is needed. A save puts a new file in its place, which is locked before it gets the name.
import file_details
import io
import system { Overwrite }
import ./progress { Progress }

// `held` is the locked file that this tutor last read or saved.
pub type ProgressFile { path: Path, held: io.File? }

pub data NotProgress {}

// The file may be missing. Fails with `busy` if another tutor is using it.
pub fn ProgressFile.open(take path: Path) -> ProgressFile {
  if io.stat(path) is none { return ProgressFile { path, held: none } }
  ProgressFile { held: open_locked(path), path }
}

fn open_locked(path: Path) -> io.File {
  // Only a writer can take an exclusive lock. A shared one still keeps out any tutor that can save.
  var file = file_details.open_regular_file(path), is_read_only = false
  file = io.open_to_write(path, create: false) catch io.Error { reason: :denied | :read_only, .. } {
    is_read_only = true
    file
  }

  file.lock(0s, shared: is_read_only)

  // Another tutor may have saved since the file was opened, and so let go of this one.
  if not has_name(file, path) { fail file.error(:busy) }
  file
}

fn has_name(file: io.File, path: Path) -> Bool {
  io.stat(path) is some(named) and named.is_same_file(file.stat())
}

// Returns none if the file was missing.
pub fn ProgressFile.read(self) -> Progress? {
  file = try @held

  // A file that was named by mistake could be huge.
  if file.read_exact(0, progress.heading.size) != progress.heading.bytes { fail NotProgress {} }
  progress.decode(file.read_all()) else fail NotProgress {}
}

// A kill or a power cut leaves the old file or the new one. This never replaces progress that this
// tutor hasn't seen, as there may be if the file was removed and another tutor started.
pub fn ProgressFile.save(edit self, contents: [u8]) {
  is_new = io.stat(@path) is none
  if not is_new { @hold_again() }

  target = file_details.resolve_link(@path)
  @held = save_locked(target, contents, if is_new { :nothing } else { :writable })
  io.sync_parent(target)
}

// Makes sure that the file which has the name is the one that's held, or else a copy of it.
fn ProgressFile.hold_again(edit self) {
  held = @held else fail io.error(@path, :busy)
  if has_name(held, @path) { return }
  named = open_locked(@path)
  if named.size() != held.size() or named.read_all() != held.read_all() {
    fail named.error(:changed)
  }

  @held = named
}

// `io.save` would leave the new file unlocked for a moment, when a second tutor could take it.
fn save_locked(path: Path, contents: [u8], overwrite: Overwrite) -> io.File {
  file_details.with_parent(path, (folder, name) => {
    draft = match Disk.draft(folder.handle, name.bytes, overwrite, none) {
      :ok(handle) => io.File.of(handle, name)
      :failed(reason) => fail reason
    }

    publish(draft, contents) catch e {
      _ = Disk.unlink(draft.handle)
      fail e
    }

    draft
  })
}

fn publish(draft: io.File, contents: [u8]) {
  draft.add(contents)
  draft.sync()
  draft.lock(0s)
  match Disk.publish(draft.handle, even_if_canceled: true, stays_open: true) {
    :done => {}
    :failed(reason) => fail draft.error(reason)
    else => fail draft.error(:other)
  }
}

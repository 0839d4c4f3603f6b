// Carries progress from one run to the next.
import io
import ./app { App }
import ./progress
import ./progress_file { NotProgress, ProgressFile }

// `tried` is what the file was last read as, or what the last save tried to write.
pub type Saver { file: ProgressFile, is_in_home: Bool, tried: List<u8> }

// The view runs in a task of its own, and a shared port's methods can't wait for a disk. So the
// saver is kept here, and taken out to be used. There's none if nothing is to be saved.
pub shared port SaverSlot = Slot { take_out, put_in }

pub data Slot { saver: Saver? }

fn Slot.take_out(edit self) -> Saver? { @saver.take() }

fn Slot.put_in(edit self, take saver: Saver) { @saver = saver }

// Why the tutor won't start on a file.
pub type Refusal = in_use | not_progress | no_folder | unreadable(io.Error)

// Returns the saved game, or a new one if the file is missing. A home folder may be missing too.
pub fn start(take path: Path, is_in_home: Bool, seed: i128) -> (App, Saver) {
  var file = ProgressFile.open(path) catch e {
    fail match e {
      NotProgress(_) => Refusal.not_progress
      io.Error(cause) => if cause.reason is :busy { Refusal.in_use } else { :unreadable(cause) }
    }
  }

  saved = file.read() catch _ { fail Refusal.not_progress }
  if saved is some(kept) {
    return (App.restore(kept, seed), Saver { file, is_in_home, tried: progress.encode(kept) })
  }

  // The file is made at once, so that no other tutor can take it.
  var app = App.new(seed)
  tried = progress.encode(app.progress())
  file.save(tried) catch e {
    if e.reason is :busy | :exists { fail Refusal.in_use }
    if e.reason is :missing | :not_folder and not is_in_home { fail Refusal.no_folder }
    app.is_unsaved = true
  }

  (app, Saver { file, is_in_home, tried })
}

// This compares all of the progress, so no kind of move can be overlooked. A save that failed is
// only tried again at the next move, unless this is the last chance.
pub fn save_changes(edit app: App, is_quitting: Bool = false) {
  var saver = SaverSlot.take_out() else return
  contents = progress.encode(app.progress())
  if contents != saver.tried or (is_quitting and app.is_unsaved) {
    app.is_unsaved = false
    saver.file.save(contents) catch _ { app.is_unsaved = true }
    saver.tried = contents
  }

  SaverSlot.put_in(saver)
}

// Makes the last try at saving, and says if it failed. The terminal has to be back to normal.
pub fn finish(edit app: App) {
  save_changes(edit app, is_quitting: true)
  if not app.is_unsaved { return }
  if SaverSlot.take_out() is some(saver) and not saver.has_no_home() {
    Log.line("cryptic: progress was not saved in {saver.file.path}")
  } else {
    Log.line("cryptic: progress was not saved, since there's no home folder")
  }
}

fn Saver.has_no_home(self) -> Bool { @is_in_home and @file.is_folder_missing() }

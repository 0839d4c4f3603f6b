// Carries progress from one run to the next. Only this module decides that progress is "Not saved".
import io
import settings
import ./app { App, NotSaved }
import ./progress
import ./progress_file { NotProgress, ProgressFile }

// Where the learner has asked for progress to be kept.
pub type Destination = named_file(Path) | home_folder | nowhere

pub type Saver {
  file: ProgressFile,
  is_in_home: Bool,
  // The progress as it was loaded, or as it was at the last try at saving. Any difference from this
  // is a move. It's encoded afresh, since an older tutor's file has other bytes for the same
  // progress. Those would look like a move, and so just opening the file would rewrite it.
  last_progress: List<u8>,
}

// The view runs in a task of its own, and a shared port's methods can't wait for a disk. So the
// saver is kept here, and taken out to be used. There's none if there's no file to save in.
pub shared port SaverSlot = Slot { take_out, put_in }

pub data Slot { saver: Saver? }

fn Slot.take_out(edit self) -> Saver? { @saver.take() }

fn Slot.put_in(edit self, take saver: Saver) { @saver = saver }

// Why the tutor won't start on a file.
pub type Refusal = in_use(Path) | not_progress(Path) | no_folder(Path) | unreadable(io.Error)

// Returns the saved game, or a new one if there's none.
pub fn start(destination: Destination, seed: i128) -> (App, Saver?) {
  match destination {
    :nowhere => (App.new(seed), none)
    :named_file(path) => start_on(path, is_in_home: false, seed)
    :home_folder => {
      home_file = settings.path("HOME/.cryptic-progress") catch _ { none }
      if home_file is some(path) { return start_on(path, is_in_home: true, seed) }

      var app = App.new(seed)
      app.not_saved = :no_home
      (app, none)
    }
  }
}

fn start_on(path: Path, is_in_home: Bool, seed: i128) -> (App, Saver?) {
  file = ProgressFile.open(path) catch e {
    fail match e {
      NotProgress(_) => Refusal.not_progress(path)
      io.Error(cause) if cause.reason is :busy => Refusal.in_use(path)
      io.Error(cause) => Refusal.unreadable(cause)
    }
  }

  saved = file.read() catch _ { fail Refusal.not_progress(path) }
  if saved is some(kept) {
    saver = Saver { file, is_in_home, last_progress: progress.encode(kept) }
    return (App.restore(kept, seed), saver)
  }

  // The file is made at once, so that no other tutor can take it.
  var app = App.new(seed)
  var saver = Saver { file, is_in_home, last_progress: progress.encode(app.progress()) }
  saver.file.save(saver.last_progress) catch e {
    if e.reason is :busy | :exists { fail Refusal.in_use(path) }
    if e.reason is :missing | :not_folder and not is_in_home { fail Refusal.no_folder(path) }
    app.not_saved = saver.why_it_failed()
  }

  (app, saver)
}

// This compares all of the progress, so no kind of move can be overlooked. A save that failed is
// only tried again at the next move, unless this is the last chance.
pub fn save_changes(edit app: App, is_quitting: Bool = false) {
  var saver = SaverSlot.take_out() else return
  current = progress.encode(app.progress())
  if current != saver.last_progress or (is_quitting and app.not_saved is not none) {
    app.not_saved = none
    saver.file.save(current) catch _ { app.not_saved = saver.why_it_failed() }
    saver.last_progress = current
  }

  SaverSlot.put_in(saver)
}

// A HOME that names a missing folder is no home folder, until that folder is made.
fn Saver.why_it_failed(self) -> NotSaved {
  if @is_in_home and @file.is_folder_missing() { :no_home } else { :failed_in(@file.path) }
}

// Makes the last try at saving, and says if it failed. The terminal has to be back to normal.
pub fn finish(edit app: App) {
  save_changes(edit app, is_quitting: true)
  match app.not_saved {
    none => {}
    some(:no_home) => Log.line("cryptic: progress was not saved, since there's no home folder")
    some(:failed_in(path)) => Log.line("cryptic: progress was not saved in {path}")
  }
}

// Saves a class's sheets and keys, so that their folder never has one run's beside another's.
import file_changes { PendingFile }
import io

const sheets_name = "sheets.html"
const keys_name = "keys.html"
const old_sheets_name = ".sheets.html.removing~"

// A run failed after it had changed one or both of the files. Any earlier failure is an io.Error.
pub type Error = | after_change(cause: io.Error)

pub Error is Shown {
  fn text(self) -> LogLine {
    match self {
      :after_change(cause) =>
        "{cause}; the pages in the folder have changed, so run the command again"
    }
  }
}

// Two files can't be replaced in one step, so the old sheets go first, then the keys are replaced,
// and the new sheets come last. Each step is durable before the next. It's the sheets that go
// missing because a file that's made again loses its permissions, and keys may be private.
pub fn save(path: Path, sheets: Str, keys: Str) {
  folder = io.Folder.open_or_create(path)
  _lock = folder.lock()  // It makes no file, and ends with the run, even one that's killed.
  var has_changed = false
  with_draft(folder, sheets_name, sheets, new_sheets => {
    with_draft(folder, keys_name, keys, new_keys => {
      // A plain removal would succeed on a disk that's too full for any rename, and lose the pair.
      if folder.exists(sheets_name) {
        folder.rename(sheets_name, old_sheets_name, durable: false)
        has_changed = true
      }

      folder.remove(old_sheets_name)  // A run that was stopped may have left this too.
      new_keys.commit_unsynced()
      has_changed = true
      folder.sync()
      new_sheets.commit()
    })
  }) catch cause {
    if has_changed { fail Error.after_change(cause) }
    fail cause
  }
}

// The draft is synced before `f` gets it, since a full disk may not show until then.
fn with_draft<E>(folder: io.Folder, name: Str, text: Str, f: fn(PendingFile) fails E | io.Error) {
  options = file_changes.SaveOptions { mode: 0o666 }  // as for a single page
  file_changes.with_uncommitted_file_in(folder, name, options, draft => {
    draft.file.write_at(0, text) catch reason { fail folder.error(name, reason) }
    if Disk.sync(draft.file, whole: true) is :failed(reason) { fail folder.error(name, reason) }
    f(draft)
  })
}

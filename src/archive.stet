// The folder that a closed month is saved in.
import io

// Another screen may be closing to the same folder.
const time_to_wait_for_turn = 2s

const figures_name = "figures.csv"
const basket_name = "basket.csv"

// The text of each file.
pub data Contents { figures: Text, basket: Text }

// `is_untidy` means that the disk also failed while a new file was being taken back.
pub data NotSaved { reason: Text, is_untidy: Bool = false }

data NewFile { path: Path, text: Str }

// Fails if either name is taken, even by a folder or a broken link.
pub fn check_is_free(folder: Path) {
  for name in [figures_name, basket_name] {
    is_taken = io.exists("{folder}/{name}") catch e { fail NotSaved { reason: "{e.reason}" } }
    if is_taken { fail NotSaved { reason: "{name} is already in the folder" } }
  }
}

// Saves both files or neither. The basket comes last, so a crash can't leave it alone.
pub fn save(folder: Path, contents: Contents) {
  claim if succeeds { io.save_new.calls.size == 2 and io.save_new never failed }
  claim if succeeds { io.remove never called }

  // It only ever writes to a name that's free.
  claim never uses files except [files.read, io.make_folders, io.lock, io.save_new, io.remove]

  // Nothing but the figures is written until they're saved for good.
  claim before io.save_new(_, text, _) {
    text == contents.figures.bytes
      or (text == contents.basket.bytes and io.save_new(data: contents.figures.bytes) returned _)
  }

  _lock = make_and_lock(folder) catch e { fail NotSaved { reason: "{e.reason}" } }
  check_is_free(folder)

  figures = NewFile { path: "{folder}/{figures_name}", text: contents.figures }
  basket = NewFile { path: "{folder}/{basket_name}", text: contents.basket }
  io.save_new(figures.path, figures.text, wait: time_to_wait_for_turn) catch e {
    fail undo(e, [figures])
  }

  io.save_new(basket.path, basket.text, wait: time_to_wait_for_turn) catch e {
    fail undo(e, [basket, figures])
  }
}

// Two screens can have the same files, so without the lock one could take back the other's.
// A disk that has no locks only runs that risk if a save fails.
fn make_and_lock(folder: Path) -> io.Lock? {
  io.make_folders(folder)
  io.lock("{folder}/", time_to_wait_for_turn) catch io.Error { reason: :unsupported, .. } {
    return none
  }
}

// `tried` starts with the file that failed, which is there even so if only its last sync did. This
// stops at a file that it can't take back, so that the figures stay for as long as the basket may.
fn undo(problem: io.Error, tried: [NewFile]) -> NotSaved {
  reason = "{problem.reason}"
  for file in if problem.reason is :exists { tried[1..] } else { tried } {
    as_cleanup(() => take_back(file)) catch _ { return NotSaved { reason, is_untidy: true } }
  }

  NotSaved { reason }
}

// A file with any other contents is someone else's.
fn take_back(file: NewFile) {
  if io.exists(file.path) and io.read(file.path) == file.text.bytes { io.remove(file.path) }
}

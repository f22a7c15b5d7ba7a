// Keeps the saved drafts and prices through a crash.
//
// They're in `:local`, which a killed browser takes back, by many minutes if the book is long.
// `:unsent` wouldn't go back, but would copy the whole book at each key that's typed. So just these
// texts are copied to a file after each save, with a stamp that's kept beside them too. If the
// file's stamp is the later one as the page opens, `:local` has gone back, and gets the file's
// texts.
import json
import ./raw_storage { Texts }
import ./saved_work

pub const stamp_key = "copied_at"

const keys: List<Text> = saved_work.keys + [stamp_key]
const file_key = "saved_work"

pub var is_at_risk = false

// Nothing is copied until then, since the file may have the only trace of the latest work.
var is_recovery_over = false

// While `:local` has just these texts, the file is left alone.
var needs_no_copy = Texts {}

task recover_as_page_opens {
  match await read_copy() {
    :found(kept) => if has_gone_back(kept) { put_back(kept) } else { @needs_no_copy = kept }
    :missing | :damaged => {}
    :refused => leave_for_next_visit()
  }

  @is_recovery_over = true
}

task copy_after_each_save {
  run while @is_recovery_over
  restart on saved_work.last_saves

  write_copy()
}

// It's `refused` if the browser won't let the file be read, though it may be sound.
type Reading = found(Texts) | missing | damaged | refused

fn read_copy() -> Reading {
  match await Storage.get_file(file_key) {
    :found(file) => {
      text = await Files.read_text(file) else return :refused
      :found(json.try_decode<Texts>(text) else return :damaged)
    }
    :missing => :missing
    :failed(_) => :refused
  }
}

fn has_gone_back(kept: Texts) -> Bool { stamp_of(raw_storage.read(keys)) < stamp_of(kept) }

fn put_back(kept: Texts) {
  was_put_back = raw_storage.replace(keys, kept)
  if was_put_back { @needs_no_copy = kept } else { leave_for_next_visit() }
}

// The file may have later work, so it isn't written over unless something is changed now.
fn leave_for_next_visit() {
  @is_at_risk = true
  @needs_no_copy = raw_storage.read(keys)
}

action write_copy() {
  queue if running

  var texts = raw_storage.read(keys)
  if texts == @needs_no_copy { return }

  // The stamp is always later than the last, even if the clock has been put back.
  texts.by_key[stamp_key] = "{max(Clock.now().ms(), stamp_of(texts) + 1)}"
  is_stamped = raw_storage.replace(keys, texts)
  if not is_stamped {
    @is_at_risk = true
    return
  }

  file = Files.from_bytes(file_key, "application/json", json.encode(texts))
  is_copied = await Storage.set_file(file_key, file)
  @is_at_risk = not is_copied
  if is_copied { @needs_no_copy = texts }
}

// It's in milliseconds. A stamp that's missing or isn't a time is earlier than any that was
// written.
fn stamp_of(texts: Texts) -> Int {
  ms = texts.by_key.get(stamp_key)?.to_int() else return 0
  Moment.checked_from_ms(ms)?.ms() else 0
}

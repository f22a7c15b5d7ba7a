// Keeps the saved drafts and prices through a crash.
//
// They're in `:local`, which a killed browser takes back, by many minutes if the book is long.
// `:unsent` wouldn't go back, but would copy the whole book at each key that's typed. So just these
// texts are copied to a file, with a stamp that's kept beside them too. If the file's stamp is the
// later one, then `:local` has gone back.
import json
import ./raw_storage { Texts }
import ./saved_work

pub const stamp_key = "copied_at"

const keys: List<Text> = saved_work.keys + [stamp_key]
const file_key = "saved_work"

// It's in milliseconds. A stamp that's missing or isn't a time is earlier than any other.
fn stamp_of(texts: Texts) -> Int {
  ms = texts.by_key.get(stamp_key)?.to_int() else return 0
  Moment.checked_from_ms(ms)?.ms() else 0
}

// What needs no copying. It's none until the file has been looked at.
var copied: Texts? = none

pub var is_at_risk = false

task outlast_a_crash {
  restart on saved_work.last_saves

  keep_copy()
}

action keep_copy() {
  queue if running

  if @copied is none { @copied = await recover() }

  var texts = raw_storage.read(keys)
  if texts == @copied { return }

  // The stamp is always later than the last, even if the clock has been put back.
  texts.by_key[stamp_key] = "{max(Clock.now().ms(), stamp_of(texts) + 1)}"
  file = Files.from_bytes(file_key, "application/json", json.encode(texts))
  @is_at_risk = not (raw_storage.replace(keys, texts) and await Storage.set_file(file_key, file))
  if not @is_at_risk { @copied = texts }
}

// Puts back what a crash took, and gives what needs no copying.
fn recover() -> Texts {
  if await read_copy() is some(kept)
      and (stamp_of(kept) <= stamp_of(raw_storage.read(keys)) or raw_storage.replace(keys, kept)) {
    return kept
  }

  // The file may have later work, so it's left for the next visit unless something is changed now.
  @is_at_risk = true
  raw_storage.read(keys)
}

// Gives none if the browser refuses. A copy that makes no sense has nothing to give back.
fn read_copy() -> Texts? {
  match await Storage.get_file(file_key) {
    :found(file) => json.try_decode<Texts>(try await Files.read_text(file)) else Texts {}
    :missing => Texts {}
    :failed(_) => none
  }
}

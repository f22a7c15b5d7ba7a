// Keeps the saved drafts and prices through a crash.
//
// They're in `:local`, which a killed browser takes back, by many minutes if the book is long.
// `:unsent` wouldn't go back, but would copy the whole book at each key that's typed. So just these
// texts are copied to a file, with a stamp that's kept beside them too. If the file's stamp is the
// later one, then `:local` has gone back.
import json { Json }

pub const drafts_key = "drafts"
pub const workshop_key = "workshop"
pub const stamp_key = "copied_at"

const keys: List<Text> = [drafts_key, workshop_key, stamp_key]
const file_key = "saved_work"

// Just what the browser holds, whether or not it can be read.
pub data Texts { by_key: Map<Text, Text> = Map() }
pub Texts is Json { is_saved = true }

// It's in milliseconds. A stamp that's missing or isn't a time is earlier than any other.
fn Texts.stamp(self) -> Int {
  ms = @by_key.get(stamp_key)?.to_int() else return 0
  Moment.checked_from_ms(ms)?.ms() else 0
}

fn Texts.room_for(self, key: Str) -> Int { @by_key.get(key)?.utf16_size() else 0 }

pub fn read() -> Texts {
  var texts = Texts {}
  for key in keys {
    if Storage.get(:local, key) is some(text) { texts.by_key[key] = text }
  }

  texts
}

// Saves all of them or none, and says which.
pub fn replace(texts: Texts) -> Bool {
  was = read()
  if write(texts) { return true }

  _ = write(was)
  false
}

// Those that shrink go first, so that this has room whenever the result does.
fn write(texts: Texts) -> Bool {
  was = read()
  for key in keys.sorted_by(key => texts.room_for(key) - was.room_for(key)) {
    text = texts.by_key.get(key)
    if text != was.by_key.get(key) and not Storage.set(:local, key, text) { return false }
  }

  true
}

// What needs no copying. It's none until the file has been looked at.
var copied: Texts? = none

pub var is_at_risk = false

// This has to be called as the page opens, and after each save.
pub action keep_copy() {
  queue if running

  if @copied is none { @copied = await recover() }

  var texts = read()
  if texts == @copied { return }

  // The stamp is always later than the last, even if the clock has been put back.
  texts.by_key[stamp_key] = "{max(Clock.now().ms(), texts.stamp() + 1)}"
  file = Files.from_bytes(file_key, "application/json", json.encode(texts))
  @is_at_risk = not (replace(texts) and await Storage.set_file(file_key, file))
  if not @is_at_risk { @copied = texts }
}

// Puts back what a crash took, and gives what needs no copying.
fn recover() -> Texts {
  if await read_copy() is some(kept) and (kept.stamp() <= read().stamp() or replace(kept)) {
    return kept
  }

  // The file may have later work, so it's left for the next visit unless something is changed now.
  @is_at_risk = true
  read()
}

// Gives none if the browser refuses. A copy that makes no sense has nothing to give back.
fn read_copy() -> Texts? {
  match await Storage.get_file(file_key) {
    :found(file) => json.try_decode<Texts>(try await Files.read_text(file)) else Texts {}
    :missing => Texts {}
    :failed(_) => none
  }
}

// Works on the browser's texts directly, to do what a slot can't: save several of them as one.
import json { Json }
import page { StorageArea }
import ./storage_failure { StorageFailure }

// Just what `:local` holds under some keys, whether or not it can be read.
pub data Texts { by_key: Map<Text, Text> = Map() }
pub Texts is Json { is_saved = true }

fn Texts.size_of(self, key: Str) -> Int { @by_key.get(key)?.utf16_size() else 0 }

pub fn read(keys: [Text]) -> Texts {
  var texts = Texts {}
  for key in keys {
    if Storage.get(:local, key) is some(text) { texts.by_key[key] = text }
  }

  texts
}

// Makes these keys hold just `texts`, or else changes none of them, and says which.
pub fn replace(keys: [Text], texts: Texts) -> Bool {
  replace_along_with(keys, texts, () => {}) catch _ { return false }
  true
}

// The same, followed by one more save. If either fails, the keys get back the texts that they had.
pub fn replace_along_with<E>(keys: [Text], texts: Texts, last_save: fn() fails E) {
  was = read(keys)
  {
    if not write(keys, texts) { fail StorageFailure.not_saved }
    last_save()
  } catch failure {
    _ = write(keys, was)
    fail failure
  }
}

// Those that shrink go first, so that this has room whenever the result does.
fn write(keys: [Text], texts: Texts) -> Bool {
  was = read(keys)
  for key in keys.sorted_by(key => texts.size_of(key) - was.size_of(key)) {
    text = texts.by_key.get(key)
    if text != was.by_key.get(key) and not Storage.set(:local, key, text) { return false }
  }

  true
}

// When a slot saves over a text that it couldn't read, it keeps that text, if there's room. A save
// that goes around the slot calls this to do the same.
pub fn set_aside(area: StorageArea, key: Str, unreadable: Str?) {
  _ = Storage.set(area, "{key}.unread", unreadable)
}

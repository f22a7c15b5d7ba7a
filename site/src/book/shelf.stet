// Keeps the book in the browser. It's in the area that outlasts a crash, since an estimate that was
// lost would have its number given out again.
import json
import storage
import ../raw_storage
import ../storage_failure { StorageFailure }
import ./book { Answer, Book, keeps_every_copy }

const book_key = "book"

// A slot goes on showing a change that it couldn't save, so this one is only read. `save` writes.
live saved = storage.slot(book_key, Book(), area: :unsent)

pub live book = @saved.value
pub live is_unreadable = @saved.is_unreadable

// A tab that has been asleep may not have heard what the others did.
pub fn catch_up() { @saved.read_again() }

// Only this file can make one, so `save` is always judged against a book that was really saved.
pub type Loaded { text: Text?, pub readonly book: Book }

fn load() -> Loaded {
  text = Storage.get(:unsent, book_key)
  catch_up()
  Loaded { text, book: @saved.value }
}

// An empty book mustn't take a damaged one's place unasked, and give out its numbers again.
pub fn load_readable() -> Loaded {
  loaded = load()
  if @is_unreadable { fail StorageFailure.unreadable_book }
  loaded
}

pub fn save(was: Loaded, now: Book) {
  // Every save comes through here, so nothing on the page changes or removes an issued copy.
  proved require keeps_every_copy(was.book, now)

  if not Storage.set_if_unchanged(:unsent, book_key, was.text, json.encode(now)) {
    fail StorageFailure.not_saved
  }

  if @is_unreadable { raw_storage.set_aside(:unsent, book_key, was.text) }
  catch_up()
}

pub fn answer(id: Str, given: Answer) {
  was = load_readable()
  var now = copy was.book
  now.answer(id, given)
  save(was, now)
}

pub fn check_nothing_is_lost(restored: Book) { load().book.check_is_within(restored) }

pub fn restore(restored: Book) {
  was = load()
  was.book.check_is_within(restored)
  save(was, restored)
}

pub fn set_aside_unreadable() {
  was = load()
  save(was, was.book)
}

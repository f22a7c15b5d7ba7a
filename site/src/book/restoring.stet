// Gathers the mechanic's work into a backup, and puts a backup's in its place.
import ../saved_work
import ./backup { Backup }
import ./shelf

pub fn make_backup() -> Backup {
  shelf.catch_up()
  saved_work.catch_up()
  Backup {
    book: shelf.book,
    drafts: shelf.book.drafts_to_list(saved_work.drafts),
    terms: saved_work.workshop.terms(),
    were_prices_lost: saved_work.were_prices_lost,
  }
}

// It restores all of the file, or fails and changes nothing.
pub fn restore_backup(file: Backup) {
  shelf.catch_up()
  saved_work.catch_up()
  var workshop = saved_work.workshop.with_terms(file.terms)
  workshop.were_prices_lost = file.were_prices_lost

  // The book's save can't be undone, since nothing is ever taken out of it, so that goes last.
  saved_work.replace_along_with(file.drafts, workshop, () => shelf.restore(file.book))
}

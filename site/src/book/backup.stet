// The one file that holds the book, the prices and the letterhead.
import json { Json }
import ../tariff { usual_minimum }
import ./before_minimum { BackupV1 }
import ./book { Book }
import ./drafts { Drafts }
import ./issued { Terms }

pub data Backup { book: Book, drafts: Drafts, terms: Terms, were_prices_lost: Bool }
pub Backup is Json { is_saved = true }

pub data Unreadable { detail: Text }

pub fn read_backup(text: Str) -> Backup {
  var backup = json.decode_strict<Backup>(text) catch e { fail Unreadable { detail: "{e}" } }
  if is_whole(text, backup) { return backup }

  if not (json.try_decode<BackupV1>(text) is some(older) and is_whole(text, older)) {
    fail Unreadable { detail: "some of it is missing or repeated" }
  }

  // It's from before there was a minimum. Only its issued estimates go on without one.
  backup.terms.tariff.minimum_minutes = usual_minimum
  backup
}

// A missing rate or name would have been read as its default, and so be written back.
fn is_whole<T: Json>(text: Str, found: T) -> Bool {
  members_of(text) == members_of(json.encode(found))
}

fn members_of(text: Str) -> json.Tree? {
  var tree = try json.Tree.read_json(text)
  tree.sort()
  tree
}

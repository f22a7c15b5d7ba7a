// The one file that holds the book, the prices and the letterhead.
import json { Json }
import ./book { Book }
import ./drafts { Drafts }
import ./issued { Terms }

pub data Backup { book: Book, drafts: Drafts, terms: Terms, were_prices_lost: Bool }
pub Backup is Json { is_saved = true }

pub data Unreadable { detail: Text }

pub fn read_backup(text: Str) -> Backup {
  backup = json.decode_strict<Backup>(text) catch e { fail Unreadable { detail: "{e}" } }

  // A missing rate or name would have been read as its default, and so be written back.
  if members_of(text) != members_of(json.encode(backup)) {
    fail Unreadable { detail: "some of it is missing or repeated" }
  }

  backup
}

fn members_of(text: Str) -> json.Tree? {
  var tree = try json.Tree.read_json(text)
  tree.sort()
  tree
}

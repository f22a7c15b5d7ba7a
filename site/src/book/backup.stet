// The one file that holds the book, the prices and the letterhead.
import json { Json }
import ../tariff { usual_minimum }
import ./before_minimum { TermsV1 }
import ./book { Book, Entry }
import ./drafts { Drafts }
import ./issued { Number, Terms }

pub data Backup { book: Book, drafts: Drafts, terms: Terms, were_prices_lost: Bool }
pub Backup is Json { is_saved = true }

pub data Unreadable { detail: Text }

pub fn read_backup(text: Str) -> Backup {
  var backup = json.decode_strict<Backup>(text) catch e { fail Unreadable { detail: "{e}" } }
  if is_whole(text, backup) { return backup }

  if not (json.try_decode<BackupV1>(text) is some(older) and is_whole(text, older)) {
    fail Unreadable { detail: "some of it is missing or repeated" }
  }

  // It's from before there was a minimum. Only its issued estimates go on without one.
  backup.terms.tariff.minimum_minutes = usual_minimum
  backup
}

// A missing rate or name would have been read as its default, and so be written back.
fn is_whole<T: Json>(text: Str, found: T) -> Bool {
  members_of(text) == members_of(json.encode(found))
}

fn members_of(text: Str) -> json.Tree? {
  var tree = try json.Tree.read_json(text)
  tree.sort()
  tree
}

// A file from before the minimum is read as a Backup. These two only serve to show that nothing is
// missing from it.
data BackupV1 { book: BookV1, drafts: Drafts, terms: TermsV1, were_prices_lost: Bool }
BackupV1 is Json

data BookV1 { entries: Map<Text, Entry>, ids: Map<Number, Text>, terms: List<TermsV1> }
BookV1 is Json

// What the browser's storage can do to a change that the rules allow.
pub table StorageFailure | reason: Str {
  unreadable_book        | "The book of issued estimates can’t be read."
  not_saved              | "This browser couldn’t save it, and may be out of room."
}

pub StorageFailure is Shown {
  fn text(self) -> Text { @reason }
}

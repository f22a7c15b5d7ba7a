// What the rules of the book don't allow. The browser's own failures are in ../storage_failure.
pub table Refusal  | reason: Str {
  // To issue a draft, in the order that issuing.stet tries them.
  already_issued   | "It has been issued already."
  changed          | "It or your prices were changed in another tab, so look at it again."
  no_repair        | "It needs a repair."
  no_customer      | "It needs a customer’s name."
  no_original      | "The estimate that it revises has been replaced, or isn’t in the book."
  answer_changed   | "The customer’s answer was changed in another tab, so look at it again."
  // To answer or revise an issued estimate.
  not_issued       | "It isn’t in the book."
  replaced         | "It has been replaced by a later estimate."
  already_answered | "It has been answered already."
  not_offered      | "That job wasn’t offered."
}

pub Refusal is Shown {
  fn text(self) -> Text { @reason }
}

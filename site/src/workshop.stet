// The workshop's settings, in the form that they're saved in.
import json { Json }
import ./book/issued { Terms }
import ./customer/wording { Language }
import ./tariff { Tariff }

// The first three fields are today's terms. They're spelled out since they're saved differently
// from a Terms, which has a version, and no defaults for what's missing.
pub data Workshop {
  name: Text = "",
  address: Text = "",
  tariff: Tariff = Tariff {},
  language: Language = :english,
  // These settings took the place of some that couldn't be read, and haven't been checked since.
  were_prices_lost: Bool = false,
}

pub Workshop is Json { were_prices_lost as "needs_checking" }

pub fn Workshop.terms(self) -> Terms { Terms { name: @name, address: @address, tariff: @tariff } }

pub fn Workshop.with_terms(self, terms: Terms) -> Workshop {
  // So a field that's added to Terms can't be left out of this, or out of `terms`.
  claim result.terms() == terms

  Workshop { ..self, name: terms.name, address: terms.address, tariff: terms.tariff }
}

// The words on the customer's copy. Its language is the customer's, whatever the mechanic's is.
import json { Json }
import ../figures { euros }
import ../parts { Part }
import ../repairs { repair_of }
import ../tariff { Item }
import ../work { FinalTest }
import ./italian { Names }

pub table Language | label: Str | code: Literal {
  english          | "English"  | "en"
  italian          | "Italiano" | "it"
}

pub Language is Json

pub table Phrase | english: Str                      | italian: Str {
  title          | "Repair estimate"                 | "Preventivo di riparazione"
  draft          | "Draft"                           | "Bozza"
  number         | "No."                             | "N."
  valid_until    | "Valid until"                     | "Valido fino al"
  replaces       | "Replaces"                        | "Sostituisce"
  customer       | "Customer"                        | "Cliente"
  machine        | "Machine"                         | "Macchina"
  work           | "Work"                            | "Lavoro"
  minutes        | "Minutes"                         | "Minuti"
  dismantling    | "Remove and refit, once each"     | "Smontaggio e rimontaggio, una sola volta"
  seized         | "Seized, so the boiler comes out" | "Grippata: va smontata la caldaia"
  top_up         | "Up to the minimum charge"        | "Integrazione al minimo"
  parts          | "Parts and seals"                 | "Ricambi e guarnizioni"
  price          | "Price"                           | "Prezzo"
  labor          | "Labor"                           | "Manodopera"
  subtotal       | "Subtotal"                        | "Imponibile"
  vat            | "VAT"                             | "IVA"
  total          | "Total"                           | "Totale"
  while_open     | "While the machine is open"       | "Già che la macchina è aperta"
  optional_job   | "Optional job"                    | "Lavoro facoltativo"
  with_age       | "With age"                        | "Con l’usura"
  now            | "Now"                             | "Adesso"
  later          | "Later"                           | "Più avanti"
  saving         | "You save"                        | "Risparmio"
  together       | "All of these together"           | "Tutti insieme"
  all_now        | "Everything now"                  | "Tutto adesso"
  two_visits     | "This repair now, the rest later" | "Questa riparazione ora, il resto più avanti"
  signature      | "Customer’s signature"            | "Firma del cliente"
}

pub table why_now(language: Language) -> Text {
  :english => "These parts wear too, and this repair already opens the way to them. " + "None is in the total above. Prices include VAT, at today’s rates."
  :italian => "Anche questi pezzi si usurano, e questa riparazione li rende già accessibili. " + "Nessuno è compreso nel totale. Prezzi IVA inclusa, alle tariffe di oggi."
}

pub table what_later_means(language: Language) -> Str {
  :english => "Each job’s Later price is for a visit of its own."
  :italian => "Il prezzo «Più avanti» di ogni lavoro si riferisce a un intervento a sé."
}

pub table why_not_the_sum(language: Language) -> Str {
  :english => "Priced as one job, now or later, with shared work charged once."
  :italian => "Un solo intervento, ora o più avanti: il lavoro comune si paga una volta."
}

pub table why_more_than_the_sum(language: Language) -> Text {
  :english => "Together, these can cost more than their sum, " + "since the minimum covers only some of their time."
  :italian => "Insieme possono costare più della loro somma, " + "perché il minimo copre solo parte del loro tempo."
}

pub fn Language.say(self, phrase: Phrase) -> Str {
  if self == :italian { phrase.italian } else { phrase.english }
}

pub fn Language.names_of(self, part: Part) -> Names {
  if self == :italian { return italian.names_of(part) }
  repair = repair_of(part)
  Names { part: part.label, repair: repair.title, spare: repair.spare, symptom: repair.symptom }
}

pub fn Language.item_name(self, item: Item) -> Str {
  match item {
    :spare(part) => @names_of(part).spare
    :seal(seal) => if self == :italian { italian.seal_name(seal) } else { seal.label }
  }
}

pub fn Language.final_test_name(self, final_test: FinalTest) -> Str {
  if self == :italian { italian.final_test_name(final_test) } else { final_test.label }
}

pub fn Language.money(self, cents: Int) -> Text {
  require cents >= 0

  if self == :english { return euros(cents) }
  whole = (cents / 100).with_commas().replace(",", ".")
  "{whole},{(cents % 100).zero_pad(2)} €"
}

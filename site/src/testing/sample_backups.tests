// One backup, in each form that the page has saved.

// This is in the form that backups were first saved in. Its estimate has been handed to a customer,
// so no change to the machine's tables or to the rules may change its figures.
pub const first_backup: Text =
  `{"book":{"entries":{"a":{"quote":{"number":{"year":2027,"serial":1},`
    + `"date":"2027-03-01","valid_until":"2027-03-31","ticket":{"job":{"worn":["element"],`
    + `"is_element_seized":false},"customer":"Bar Roma","machine":"","offer_choices":[]},`
    + `"offers":["thermostat","fill_valve"]},"terms_at":0,"standing":{"accepted":["thermostat"]}}},`
    + `"ids":[[{"year":2027,"serial":1},"a"]],"terms":[{"name":"Bassi","address":"Roma",`
    + `"tariff":{"hourly_rate":4500,"vat_percent":22,"own_prices":[]}}]},"drafts":{"by_id":{}},`
    + `"terms":{"name":"Neri","address":"Bari","tariff":{"hourly_rate":5000,"vat_percent":10,`
    + `"own_prices":[[{"spare":"pump"},5000]]}},"were_prices_lost":false}`

// The same, as it's saved now. Its estimate has no minimum, and its prices have the usual one.
pub const second_backup: Text = first_backup
  .replace(`{"name"`, `{"stet_version":2,"name"`)
  .replace(`"hourly_rate":4500,`, `"hourly_rate":4500,"minimum_minutes":0,`)
  .replace(`"hourly_rate":5000,`, `"hourly_rate":5000,"minimum_minutes":30,`)

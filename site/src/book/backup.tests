import ../testing/sample_backups { first_backup, second_backup }

test "the first version's backup can be read, with the same figures" {
  issued = read_backup(first_backup).book.get("a") else panic("It's in the file.")
  expect issued.total_with([]) == 19386 and issued.total() == 20667
  expect issued.offers().map(it => (it.price.now, it.price.later)) == [(1281, 3752), (5093, 11834)]
  expect read_backup(json.pretty(first_backup)) == read_backup(first_backup)
}

expect read_backup(first_backup) == read_backup(second_backup)

test "a backup that's cut short anywhere is refused" {
  sound = each(first_backup, second_backup)
  for size in 0..sound.size {
    expect read_backup(sound.first_bytes(size)) fails Unreadable { .. }
  }
}

test "a backup is refused if any of it is unknown, missing or makes no sense" {
  (sound, damaged) = each(
    (`"machine":""`, `"machine":"","notes":""`),
    (`"customer":"Bar Roma",`, ""),
    (`"hourly_rate":5000,`, ""),
    (`"drafts":{"by_id":{}},`, ""),
    (`"vat_percent":22`, `"vat_percent":122`),
    (`"worn":["element"]`, `"worn":["grinder"]`),
    (`"worn":["element"]`, `"worn":[]`),
    (`"accepted":["thermostat"]`, `"accepted":["pump"]`),
    (`"fill_valve"]`, `"thermostat"]`),
    (`"2027-03-31"`, `"2027-02-31"`),
    (`"terms_at":0`, `"terms_at":1`),
    (`5000]]`, `5000],[{"spare":"pump"},1]]`),
  )
  file = each(first_backup, second_backup)
  expect file.contains(sound)
  expect read_backup(file.replace(sound, damaged)) fails Unreadable { .. }
}

test "a backup that has lost a minimum or its version isn't taken for an old one" {
  (sound, damaged) = each(
    (`"minimum_minutes":0,`, ""),
    (`"minimum_minutes":30,`, ""),
    (`"minimum_minutes":30`, `"minimum_minutes":241`),
    (`"stet_version":2,`, ""),
    (`"stet_version":2,"name":"Bassi"`, `"name":"Bassi"`),
    (`"stet_version":2`, `"stet_version":3`),
  )
  expect second_backup.contains(sound)
  expect read_backup(second_backup.replace(sound, damaged)) fails Unreadable { .. }
}

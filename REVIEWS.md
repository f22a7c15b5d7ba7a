# Reviews

## 2027-01-08, of d385886

One bug was found, and it needs a browser that's out of room. No price was wrong.

### What was tried

All of it was on the built page, in Chromium.

- 300 random jobs, at edge rates, minimums, VAT and own prices, against a model written apart from the
  code. Each was read at the bench and on the copy, issued, and accepted with some of its offers.
- Clicking all 26 parts and a job's price tags, zooming and panning, double clicks, a held key, odd
  amounts and names, searching, a phone's width, and a copy of 23 repairs printed on two A4 sheets.
- Backups that were reformatted, doubled, empty or restored twice, a damaged book and damaged drafts, a
  full browser, and one killed just after issuing.
- The build from before the minimum: its saved data in this page, and its tab left open beside this one.
- Books of 2,000 and 10,000, where nothing took much over half a second, and two tabs issuing at once.

### Bug: a restore that says "Nothing was restored" can erase saved drafts, prices and the letterhead

**Input.**

1. In one browser, issue a heating element for "Bar Roma", and save a backup.
2. In another, set the rate to 50 and the workshop's name to "Bassi". Make two drafts, a pump for "Lido"
   and a gauge for "Verdi". All of that is saved.
3. Use up that browser's room, by running this in its console:
   `for (let s = "", n = 1 << 22; n; n >>= 1) try { localStorage.pad = s + "x".repeat(n); s = localStorage.pad } catch {}`
4. Type "Faema" as Verdi's machine. The page says that changes couldn't be saved.
5. Restore the backup. The page says "Nothing was restored. This browser couldn’t save it, and may be
   out of room", and still lists both drafts.
6. Reload.

**Right answer.** Lido and Verdi are still there, since they were saved and nothing was restored. Only
"Faema" may be lost. That's what happens if step 5 is skipped, and both drafts also survive if step 4 is.

**What it did.** Both drafts are gone, with no warning after the reload.

Prices go the same way. Delete both drafts before step 3, and in step 4 enter 40 as the cup tray's price.
After the reload the rate is the file's €45.00 and the workshop has no name, so every later estimate is
quoted at a rate that the page said it hadn't restored.

It doesn't take the console. With a book of 11,807 estimates, the fourth new draft didn't fit. Restoring
a backup with five more estimates was refused, and erased the three drafts that had been saved.

### For the owner to decide

README.md names each of these, so they aren't counted as bugs. Each was tried, and could hurt.

1. **A revision can drop what the customer accepted.** Issue a heating element, press "Revise", and leave
   that draft. Accept the original with the thermostat and the fill valve, for €257.60. "Revise" now opens
   the earlier draft, at €193.86 with neither, and no warning. Issuing it erases the acceptance from the
   book. Should the page warn, or add them?
2. **Issuing one estimate in an emptied browser locks out the backup.** That estimate is 1/2027 again, and
   the backup is then refused since it "lacks 1/2027". Nothing on the page gets past that. Should there
   be a way, or a reminder to restore before the first estimate is issued?
3. **A browser that's killed just after a restore keeps only part of it.** Killed two seconds after "The
   backup was restored", a new browser had the issued estimate, but not the draft, and was back at €45 an
   hour from €60. It gave no warning, and the book made it look restored.
4. **Numbers can repeat without a warning.** With 1/2027 and 2/2027 issued, a damaged book restored from a
   backup that had only the first gave 2/2027 to another customer.
5. **Correcting a time in the source reprices issued copies.** The times are only examples, so that's a
   likely change. With ten more minutes to remove the element, an issued €193.86 became €203.01.
6. **Two tabs that issue at once can lose an estimate,** over longer than the "few milliseconds" that
   README.md gave: 50 ms apart with 2,000 in the book, and 200 ms with 10,000. The loser usually went back
   to being a draft, with no message, and once vanished altogether. One person is unlikely to be so quick.

# Reviews

These are as they were written. Their three bugs have been fixed, and so have points 1 and 3 of the first,
while its point 2 now has a warning. README.md gives the rest under "Limits".

## 2027-01-08, of d385886

One bug was found, and it needs a browser that's out of room. No price was wrong.

### What was tried

All of it was on the built page, in Chromium.

- 300 random jobs, at edge rates, minimums, VAT and own prices, against a model written apart from the
  code. Each was read at the bench and on the copy, issued, and accepted with some of its offers.
- Clicking all 26 parts and a job's price tags, zooming and panning, double clicks, a held key, odd
  amounts and names, searching, a phone's width, and a copy of 23 repairs printed on two A4 sheets.
- Backups that were reformatted, doubled, empty or restored twice, a damaged book and damaged drafts, a
  full browser, and one killed just after issuing.
- The build from before the minimum: its saved data in this page, and its tab left open beside this one.
- Books of 2,000 and 10,000, where nothing took much over half a second, and two tabs issuing at once.

### Bug: a restore that says "Nothing was restored" can erase saved drafts, prices and the letterhead

**Input.**

1. In one browser, issue a heating element for "Bar Roma", and save a backup.
2. In another, set the rate to 50 and the workshop's name to "Bassi". Make two drafts, a pump for "Lido"
   and a gauge for "Verdi". All of that is saved.
3. Use up that browser's room, by running this in its console:
   `for (let s = "", n = 1 << 22; n; n >>= 1) try { localStorage.pad = s + "x".repeat(n); s = localStorage.pad } catch {}`
4. Type "Faema" as Verdi's machine. The page says that changes couldn't be saved.
5. Restore the backup. The page says "Nothing was restored. This browser couldn’t save it, and may be
   out of room", and still lists both drafts.
6. Reload.

**Right answer.** Lido and Verdi are still there, since they were saved and nothing was restored. Only
"Faema" may be lost. That's what happens if step 5 is skipped, and both drafts also survive if step 4 is.

**What it did.** Both drafts are gone, with no warning after the reload.

Prices go the same way. Delete both drafts before step 3, and in step 4 enter 40 as the cup tray's price.
After the reload the rate is the file's €45.00 and the workshop has no name, so every later estimate is
quoted at a rate that the page said it hadn't restored.

It doesn't take the console. With a book of 11,807 estimates, the fourth new draft didn't fit. Restoring
a backup with five more estimates was refused, and erased the three drafts that had been saved.

### For the owner to decide

README.md names each of these, so they aren't counted as bugs. Each was tried, and could hurt.

1. **A revision can drop what the customer accepted.** Issue a heating element, press "Revise", and leave
   that draft. Accept the original with the thermostat and the fill valve, for €257.60. "Revise" now opens
   the earlier draft, at €193.86 with neither, and no warning. Issuing it erases the acceptance from the
   book. Should the page warn, or add them?
2. **Issuing one estimate in an emptied browser locks out the backup.** That estimate is 1/2027 again, and
   the backup is then refused since it "lacks 1/2027". Nothing on the page gets past that. Should there
   be a way, or a reminder to restore before the first estimate is issued?
3. **A browser that's killed just after a restore keeps only part of it.** Killed two seconds after "The
   backup was restored", a new browser had the issued estimate, but not the draft, and was back at €45 an
   hour from €60. It gave no warning, and the book made it look restored.
4. **Numbers can repeat without a warning.** With 1/2027 and 2/2027 issued, a damaged book restored from a
   backup that had only the first gave 2/2027 to another customer.
5. **Correcting a time in the source reprices issued copies.** The times are only examples, so that's a
   likely change. With ten more minutes to remove the element, an issued €193.86 became €203.01.
6. **Two tabs that issue at once can lose an estimate,** over longer than the "few milliseconds" that
   README.md gave: 50 ms apart with 2,000 in the book, and 200 ms with 10,000. The loser usually went back
   to being a draft, with no message, and once vanished altogether. One person is unlikely to be so quick.

## 2027-01-08, a second look, of 7c48889

Two more bugs were found. One needs a long book and a crash, and the other a damaged book. The code is
the same as in the review above, so its bug is still open.

### What was tried

All of it was on the built page, in Chromium, and was sound except as said below.

- 440 random steps in two tabs: editing, issuing, answering, revising, deleting, changing prices,
  reloading and restoring. After each, both lists and any open issued copy were as they should be.
- Killing the browser minutes after a change, with books of three sizes, and four times in a row.
- New Year's Eve, a leap day, the end of summer time, the 30th and 31st day, and other zones and calendars.
- Blocked storage, plain HTTP, a frozen tab, the Back button, a backup of changes that a full browser
  hadn't saved, the estimate from before the book, and 2,500 estimates that each have their own prices.
- Double clicks, double taps and a held Enter on the buttons, accents typed in mid-name, broken Unicode
  through a backup, the part finder, and paging or sorting the price list in the middle of an entry.
- Printing in dark mode, with a notice on show, and in Italian with 14 offers.

### Bug 1: with a long book, a killed browser loses many minutes of drafts and prices, and not just one

**Input.**

1. Restore a backup of 10,000 issued estimates, at €45 an hour. This one was a real backup with its one
   entry repeated under new ids and numbers, and came to 4.3 MB. Quit the browser, and start it again.
2. Issue a pump for "Lido", and wait 70 seconds.
3. Set the rate to 60, and make a draft of a gauge for "Verdi". It's listed at €101.63.
4. Leave the page open for 20 minutes. Kill all of the browser's processes with SIGKILL, and start it again.

**Right answer.** The rate is €60, and Verdi is listed. README.md says that a killed browser can lose "the
last minute's changes to drafts and prices", and that there's room for about 10,000 estimates.

**What it did.** Verdi is gone, and the rate is back at €45, with no warning. Lido is still in the book,
so nothing looks lost, and later estimates would be quoted at the old rate.

| Estimates in step 1 | Wait in step 4 | The draft and the rate |
|-|-|-|
| none | 90 seconds | kept |
| 2,000 | 90 seconds, or 3 minutes | **lost** |
| 2,000 | 6 minutes | kept |
| 10,000 | 6 minutes, or 20 minutes | **lost** |
| 10,000 | 90 seconds, and then a normal quit | kept |

Each wait was run once, and none was longer than 20 minutes.

### Bug 2: after going on without a damaged book, a revision can replace another customer's estimate

**Input.**

1. Issue a gauge for "Verdi", and then a heating element for "Roma", which is 2/2027.
2. Press "Revise", which starts a draft that "Revises 2/2027". Leave it, and open 2/2027 from the list.
3. Cut the saved book short, by running this in the console, and reload:
   `k = "stet-account/:unsent/book"; localStorage[k] = localStorage[k].slice(0, 200)`
4. Press "I have no backup", and "Go on without them". The bench shows an empty draft.
5. Pick the pump there, and issue it to "Lido". It's 1/2027.
6. Open Roma's draft, and issue it.

**Right answer.** Lido's estimate stays Waiting, since nobody revised it. Roma's draft is refused, since
README.md says that a revision "needs its original to be in the book". The page and README.md warn only
that going on can repeat a number.

**What it did.** Roma's draft now says "Revises 1/2027", and is issued with "Replaces 1/2027" on its copy.
Lido's estimate is Replaced for good, and can't be answered or revised. The dialog gives that number, but
not whose it is. In a like run, "Revise" on Lido's estimate opened Roma's draft.

### For the owner to decide

1. **A Replaced estimate prints as if it still stood.** Issue one, revise it, issue the revision, and open
   the first. Its sheet has "Valid until" and the line to sign, and only the screen beside it says Replaced.
   README.md says that an issued copy never changes, but a customer could sign the old price. Should a
   reprint be marked?
2. **A full browser warns only once about drafts.** Fill it as in the review above, type a machine's name,
   and dismiss "Your changes couldn't be saved on this device". A new draft for another customer is then
   listed as usual, with no notice, and is gone after a reload. Should the warning stay?

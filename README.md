# While the Machine Is Open

A repair estimate for an espresso machine, picked from an exploded drawing. It charges shared
dismantling once, and shows which other jobs have become cheap.

- **Bench.** Click the worn parts, or find them by their English or Italian names. What must come
  off turns blue, a ring marks each new seal, and a green tag shows what a nearby job would add.
  If the heating element is seized, say so, and the boiler comes out too.
- **Customer's copy.** Choose which jobs to offer, and print the estimate in English or Italian. It
  compares doing them now with returning later. Issue it there, record the answer, or revise it.
- **Estimates.** Search the book and open any estimate, or save and restore a backup.
- **Prices.** Enter your letterhead, hourly rate, minimum labor, VAT and the prices of spares and seals.

There's no server. Your prices and the book are kept in one browser, so save a backup often. Work that
has been saved for five seconds outlasts a killed browser. A browser has room for about 10,000 issued
estimates, or about 2,500 if your prices or letterhead change before every one.

    stet run --watch    # serves the page, and prints its address
    stet release        # writes the site to site/dist
    stet prove --thorough && stet test --thorough --scripts
    stet build && SITE=site/tmp/site slow/killed.mjs    # kills a browser after longer waits

It needs Node 22.15 or later, and its tests need Chromium. It's written in Stet, whose pages are
experimental, and has only been tried in Chromium.

## The rules that it keeps

These are **proved** of the calculations, for every choice of parts and all prices that can be entered.

| Rule | Where, in site/src |
|-|-|
| Each removal and refitting is charged once, however many repairs need it. | work.stet |
| Every worn part comes off, and so do the boiler of a seized element and the four fittings of a boiler that's descaled. So does all that's in their way, and nothing else. | job.stet, work.stet |
| Nothing comes off before a part that blocks it. | dismantling.stet, work.stet |
| Adding or leaving out a repair changes no other. A seized element stays seized until it's left out or switched off. | job.stet |
| Every disturbed single-use seal is on the parts list, once, and no other seal is. | work.stet |
| Where a seal joins two parts, one is in the other's way, except at the gauge's tube and the pump's outlet. | seals.stet |
| A visit pays for one final test, or for none if nothing is picked. It pays for draining just when a seal other than the portafilter gasket is on its parts list. | work.stet |
| These come off without draining: the trays, the tank, the side and back panels, the shower screen, the thermostat and the control box. Taking off any other part pays for draining. | work.stet |
| A visit, including a return visit, is charged for the greater of its own minutes and the minimum, once. With nothing picked, the total is nothing. | estimate.stet |
| The minutes charged are exactly those of the removals, the repairs and the final test, plus any that the minimum adds. | fairness.stet |
| Once a job takes at least the minimum, the minimum adds nothing to its total, whichever repairs are then added. | fairness.stet |
| The total is the minutes charged and the parts list, plus VAT. Labor and VAT are each rounded once, to the nearest cent. | estimate.stet, tariff.stet |
| An item's own price is used in place of the list's, and setting it changes no other price. | tariff.stet |
| The extra price of a job, or of several together, is exactly what the total rises by when they're added, in any order. The price later is what they would be quoted alone. For each offer on an issued copy, that price later is only tested. | suggestions.stet, fairness.stet |
| Adding repairs to a job never lowers its total, and never costs more than returning for them. | fairness.stet |
| The two closing totals are the estimate with the offers added, and the estimate plus one visit for the offers alone. The saving is exactly their difference, and is never negative. | suggestions.stet, fairness.stet |
| The jobs suggested are just those that meet the rule under "Where the brief was silent", once each, in the order given there. The first three are offered, unless the mechanic chooses otherwise, once each and in that order. | suggestions.stet, ticket.stet |
| No two estimates in a book have the same number. | book/book.stet |
| Issuing, answering and restoring keep every issued estimate, with the same repairs, offers, names, dates and prices. A book that can't be read counts as empty, so this doesn't protect its estimates. | book/book.stet, book/shelf.stet |
| A draft can be issued just when it has a repair and a customer, and hasn't been issued before. A revision also needs its original to be in the book and not Replaced, and the list of accepted offers that it lacks to be the one that was named. | book/book.stet |
| That list has just the offers that are accepted on the original and aren't among the revision's repairs. Issuing drops no other accepted offer, from any estimate. The list's order, and that the page shows it, are only tested. | book/book.stet |
| An issued estimate gets that year's next number, and is valid for 30 days. It has the draft's repairs, names and offers, and the same letterhead, prices and minimum. | book/book.stet, tariff.stet |
| An estimate that was issued before there was a minimum keeps its letterhead and prices, and has no minimum. Converting them is proved, but reading an old book or backup is only tested. | book/before_minimum.stet |
| Issuing a revision makes its original Replaced and names it, and touches no other estimate. A Replaced one can't be answered. | book/book.stet |
| A draft is issued under its own id only if no revision names that id, so a revision can't take it for an original that was lost. That the page does this, with a new random id otherwise, is only tested. | book/drafts.stet |
| Only an unanswered estimate can be accepted or declined, and only with its own offers. An answer changes no other estimate. An unanswered one is Waiting through its last valid day, and then Expired. | book/book.stet, book/issued.stet |
| Accepting one offer raises the total by exactly the extra price printed for it. Both come from the issued prices alone. | book/issued.stet |
| The agreed total is the price of one job, made of the repairs and the accepted offers, so the rules above on removals and seals hold of it. It's never less than the copy's total, nor more than that and one return visit. | book/issued.stet |
| The book lists every issued estimate, by year and number, highest first. Removing a draft removes no other. | book/book.stet, book/drafts.stet |
| Changing a job, or working out an estimate, a comparison, the closing totals or the suggestions, never overflows or panics. | job.stet, estimate.stet, suggestions.stet |

One thing is proved of the page itself, in app.stet: deleting a draft, issuing one, restoring a backup
and setting a damaged book aside each wait for a yes in a dialog. The proof relies on Stet's
experimental model of how a page runs, and covers just the four functions that do those things. It's
only tested that no other control clears a draft, and that the book is always written by `save` in
book/shelf.stet.

The proofs stop in six places, and what's beyond them is only **tested**.

- **The machine's tables.** The proofs take the times, list prices, blockers, seals, which parts wear
  and the final tests' 20 and 5 minutes as given. repairs.tests has what comes off, the minutes and
  the prices of all 26 repairs, and seals.tests has each part's seals. If you change a table, work
  those out again. **An issued estimate saves its prices, but not these times, blockers and seals,**
  so a version that changes them, or the rules of pricing, has to keep the old ones for it.
- **The screens and the printed copy.** No claim says that a screen hands the calculations the open
  job and the workshop's own prices, or shows their answers in the right place. That includes showing
  just one final test and just one saving, when the minimum's line and its sentence appear, and that
  the lines on show add up to the Labor line. Tests read them back, at list prices and at a workshop's
  own, against figures worked out by hand and against the plain model in model.tests.
- **Picking in the drawing.** Tests cover clicks, taps, held keys, and zooming without changing the job.
- **Typing and saving.** Tests cover reading a typed price, refusing a bad one, leaving the page in
  the middle of an entry, damaged data, two tabs, and the ticks in an estimate that was saved earlier.
- **Keeping the book.** No claim says that an estimate gets today's date, that it or its answer is
  really saved and read back, or what a restore does to drafts and prices. Tests cover those, the order
  of drafts, searching, what counts as a blank name, starting a revision, a full browser, a damaged book
  or backup, a tab that's behind, and a book of 2,000. They also check that a refused restore leaves
  every saved text as it was, in a browser that's really full.
- **Outlasting a crash.** saved_work.tests takes the browser's storage back after each kind of change.
  The scripts in test/ and slow/ kill a real Chromium, with books of up to 10,000. A power cut hasn't
  been tried.

These are **checked as the page runs**: that a rate, a minimum, a price or a VAT rate is within its
limits, when it's typed or loaded, and that a saved job has no seized element unless the element is worn.
A saved book or a backup is refused if it has a number twice, or an acceptance of something that wasn't
offered.

**Neither** can say that the data is true of a real machine. This one is an imagined one-group heat
exchanger, and its times, list prices, joints and order of dismantling are examples. They're the
tables in parts.stet, seals.stet, repairs.stet and work.stet. Times can't be changed from the page. No
native speaker has checked the Italian.

## The book of estimates

These always hold:

- An issued copy never changes, nothing on the page removes it, and no other estimate in the book
  gets its number.
- Accepting one offer raises the total by exactly the extra price printed for it, whatever the
  workshop's prices have become.
- An agreed job charges each removal once, and lists every disturbed seal.
- A revision replaces only the estimate that it was begun from, and never drops an accepted offer
  without saying so.
- Work that has been saved for five seconds outlasts a killed browser, however long the book. That
  goes for drafts, deletions, prices and the letterhead too.
- A restore that's refused changes nothing that was saved. Only a change that hadn't been may be lost.

And this is how it works:

- **The list** has the drafts first, newest first, and then the rest by year and number, highest
  first. It's searched by number, customer or machine. A draft with no repair and no names isn't listed.
- **A draft** follows today's prices. Only a draft can be deleted, and that asks first. The estimate
  that was saved before there was a book is a draft.
- **Issuing** needs a repair and a customer's name, and asks first. It gives today's date and that
  year's next number, and fixes the repairs, offers, names, letterhead and all prices. If that can't
  be saved, it stays a draft. It's Waiting through the 30th day after, and then Expired. While the book
  has no issued estimate, the question also says to restore any backup first.
- **An answer** declines a Waiting or Expired estimate, or accepts it with any of its offers, and can
  be taken back. The agreed total is one job at the issued prices. While it's Accepted, the list has
  that total and the bench has that job.
- **Revising** starts a draft with the names, the choices of jobs to offer, and the repairs plus any
  accepted offers, or opens the one that's been started. The old estimate is Replaced once that draft
  is issued, and then can't be answered or revised.
- **A revision that lacks accepted offers** names them, in the original's order of offers, at the bench,
  beside the copy and in the question that "Issue" asks, but never in print. Nothing is added to it, and
  it can still be issued.
- **A backup** has the book, the prices and the letterhead. Restoring asks first, and replaces them. A
  file that can't be wholly read, or that lacks an estimate issued in this book, changes nothing.

### Limits

- **A backup is refused once this book has issued an estimate that it lacks,** even the first one in an
  emptied browser. The file is still good. To read or print from it, restore it in another browser or a
  new browser profile, where the book is empty. To go on with it here:
  1. Print the estimates that it lacks, and save a backup of this book under another name.
  2. Close the page's tabs, and clear this site's data in the browser's settings. That erases this book,
     with its drafts and prices.
  3. Open the page, restore the older backup, and enter those estimates again. They get new numbers, so
     tell their customers. Two books can't be merged.
- **Separate browsers, or a book restored from an old backup, can repeat a number,** with no warning.
  Each book knows only the numbers that are in it.
- **If two tabs save within a fraction of a second,** one's change can be lost, even an issued estimate.
- **A Replaced estimate prints as it was issued,** with "Valid until" and the line to sign. Only the
  screen says that it's Replaced.
- **A full browser warns only once.** After "Your changes couldn't be saved" is dismissed, later drafts
  are listed as usual, but are gone after a reload.
- **Correcting a time, a blocker or a seal in the source reprices the issued copies,** unless that
  version keeps the old tables for them.

## The minimum charge

These always hold:

- A visit is charged for the greater of its own minutes and its minimum, once, however many repairs it
  has. With nothing picked, nothing is charged.
- The minutes in a list of work add up to those on its Labor line.

And this is how it works:

- **The minimum** is a whole number of minutes from 0 to 240, and 0 turns it off. It's 30 until it's
  changed, and any other entry is refused as a bad VAT rate is. It's one of the prices, so it's backed
  up with them, and issuing fixes it.
- **A shorter job's list of work** ends with "Up to the minimum charge" and the minutes that this adds,
  at the bench and on the copy. If that copy has two or more offers, it also says that together they
  can cost more than their sum.
- **A return visit** has its own minimum, which is in the Later prices and the saving.
- **Suggestions** are chosen by the minutes that the jobs really take, and ordered by their prices.
- **An estimate that was issued before there was a minimum has none,** since its copy never changes.
  That goes for its offers, its Later prices and its agreed total too. A revision of it is a draft, and
  has today's minimum.
- **Prices that were saved or backed up before there was a minimum** get 30. So restoring such a backup
  sets the minimum to 30, and leaves its issued estimates with none.
- **A tab that still has the page from before the minimum** can't read a book that this page has saved,
  and says so. Reload it, and don't choose to go on without the book.

## Where the brief was silent

- A job opens the water circuit if it spoils any seal other than the portafilter gasket. It then pays
  20 minutes, once, for "Drain, refill and test". Any other job pays 5 for "Switch on and test". With
  nothing picked, nothing is charged. A return visit is priced by the same rule, from its own repairs.
- The boiler comes out with the gauge on, and the pump with the fill valve on. Undoing that joint is
  part of the boiler's or the pump's own time, and its seal is charged.
- A job is suggested if its part wears with age, it shares some dismantling with the estimate, and
  at least half of its labor is already covered. Panels and pipes can be picked, but aren't suggested.
- Suggestions go by their price now as a whole percent of their price later, rounded down, lowest
  first. Ties go to the lower price now, and then to the part that's earlier in the working order.
  The bench, "Jobs to offer" and the copy all use that order.
- The copy offers the first three, unless the mechanic chooses otherwise. "Jobs to offer" shows each
  one's extra price. A tick that was set or cleared by hand is kept, in a saved estimate too, and
  counts whenever that job is suggested.
- Each offer's Later price is for a visit of its own, and the copy says so. Several offers are also
  compared together with a single return visit that does them all, at today's prices.
- The copy shows one saving, which is the difference between its two closing totals. With no offers
  it has no closing totals and no saving.
- An extra price includes VAT and its rounding, so it can move by a cent as the estimate changes.
- A rate is from 1 to 1000 euros, a price from 0 to 10000, and VAT a whole number from 0 to 100. Any
  other entry is refused with the reason, and its field goes back to the value that's in use. An
  emptied price goes back to the list's. An entry counts at Enter, or when its field or the page is left.
- A double click or tap that zooms the drawing leaves the job as it was.
- A draft's copy has today's date by the workshop's clock, and not the date that it was begun.
- Each tab has its own estimate open. A new tab begins with the one that was last opened in any.
- If another tab changes the draft, the prices or the list of accepted offers that a revision lacks
  while "Issue" is asking, nothing is issued.
- An answer has to be taken back before another is given. The copy's boxes stay empty either way.
- A revision is for the estimate as it stood when "Revise" was first pressed. If that draft has been
  deleted or emptied, "Revise" starts afresh.
- A search ignores accents too. A whole number, such as 1/2027, doesn't also find 11/2027.
- A restore puts drafts and answers back as the file has them, and leaves the copy's language alone.
  An estimate with the same number but a different copy counts as lacking.
- If the saved prices can't be read, the list's are used, and the page says so until the mechanic
  presses "I’ve checked my prices". Drafts that can't be read are set aside, and the page says so
  until a draft is changed.
- After a crash, the work comes back a moment after the page opens, though an older estimate may be
  the one at the bench. If the browser refuses to keep or put back the copy of the drafts and prices
  that this needs, the page says so.
- If the issued estimates can't be read, the page says so, and issues nothing until a backup is
  restored or the mechanic chooses to go on without them. Going on can repeat a number. A revision
  of one of them stays a draft, and can't be issued.

## Stet's parts

The page uses the starter's look, data_table, zoomable, gestures, tabs, combobox, dialog, toasts,
tooltips, uploads and icons. It leaves out these:

- **MultiSelect,** since the repairs are a list with a switch in it, and not chips.
- **extra/tree_view,** since a part can be in the way of several others, and a tree would repeat it.
- **extra/panes,** since the drawing already takes the room that's left, and stacks on a phone.
- **The storage area `:unsent`,** for all but the book. It copies the whole book at each save, which
  made a key take half as long again with 10,000 estimates. **storage.records** saves too late for a
  restore to know that it has. So saved_work.stet keeps its own copy of the drafts and prices.
- **extra/undo,** since a second click takes a part off the job, and deleting a draft asks first.

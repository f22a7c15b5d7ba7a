# While the Machine Is Open

This page helps a mechanic to quote the repair of an espresso machine. You click the worn parts in an
exploded drawing, and it gathers all that must come off and the seals that can't go back in. It charges
shared dismantling once, shows which other jobs have become cheap, and prints a copy for the customer in
English or Italian. There's no server. Your work is kept in one browser, so save a backup often.

## Starting it

It's written in Stet, and needs Node 22.15 or later. Its tests need Chromium.

    stet run --watch    # serves the page, and prints its address
    stet release        # writes the site to site/dist
    stet prove --thorough && stet test --thorough --scripts
    stet build && SITE=site/tmp/site slow/killed.mjs    # kills a browser after longer waits

Enter your letterhead, rate, minimum labor, VAT and own prices under "Prices". Until then, the page uses
list prices, €45 an hour and 22% VAT.

## An example

Bar Roma's machine trips the power. It's 1 March 2027, and the browser has nothing saved.

1. At the "Bench", click "Heating element" in the drawing, or type its English or Italian name in the
   field beside it. What must come off turns blue, and a ring marks each new seal. The total is
   **€193.86**, which is €91.50 for 2 h 02 min of labor, €67.40 of parts and seals, and €34.96 of VAT.
   If the element were seized, the switch under "Repairs" would bring the boiler out too.
2. Look under "While it’s open", or at the green tags. The thermostat comes off anyway, so "Replace the
   thermostat" is +€12.81 now, and €38.43 later. "Add" would put it in the job, but leave it as an offer.
3. Go to "Customer’s copy", and type "Bar Roma" under "Customer". "Jobs to offer" has the thermostat
   ticked at +€12.81, the water tap at +€35.68 and the fill valve at +€50.93. The copy ends with
   "Everything now" at €293.29, "This repair now, the rest later" at €380.76, and "You save" at €87.47.
4. Press "Issue". The page asks "Issue this estimate to Bar Roma, at €193.86?", so press "Issue it". The
   copy now says "No. 1/2027" and "Valid until 31/03/2027". Press "Print", after "Italiano" if you like.
5. The customer wants the thermostat too. Tick it under "The customer’s answer", and press "Accept". The
   agreed total is **€206.67**, and "Estimates" lists 1/2027 as Accepted.

"New estimate" starts the next one. "Estimates" is the book, where you open any estimate, and save or
restore a backup.

## What is proved, and what is only tested

Each rule below is one or the other. A **proved** rule holds of the calculations, for every choice of
parts and all prices that can be entered, and its claims are in the files named, in site/src. The proofs
stop in three places.

- **They take the machine's tables as given.** Those are the times, list prices, blockers, seals and
  wearing parts in parts.stet, seals.stet, repairs.stet and work.stet. repairs.tests and seals.tests have
  the figures for all 26 parts, so if you change a table, work those out again.
- **They don't cover the screens or the printed copy.** It's only tested that those hand the calculations
  the right job, prices and date, and show the answers in the right places. The tests compare them with
  figures worked out by hand, with the example above, and with the plain model in model.tests.
- **They don't cover the browser's storage.** It's only tested that work is really saved and read back,
  and that the book is always written by `save` in book/shelf.stet.

One thing is proved of the page itself, in app.stet: deleting a draft, issuing one, restoring a backup and
going on without a damaged book each wait for a yes in a dialog. That relies on Stet's experimental model
of a page, and covers just the four functions that do those things. It's only tested that no other control
clears a draft.

## The rules

### The work

These are proved, in job.stet, dismantling.stet, seals.stet and work.stet:

- Every worn part comes off, and so do the boiler of a seized element and the four fittings of a boiler
  that's descaled. So does all that's in their way, and nothing else. Nothing comes off before a part that
  blocks it.
- Each removal and refitting is charged once, however many repairs need it.
- Every disturbed single-use seal is on the parts list, once, and no other seal is.
- Where a seal joins two parts, one is in the other's way, except at the gauge's tube and the pump's outlet.
- A visit with any repair pays for one final test. That's "Drain, refill and test" just when it spoils a
  seal other than the portafilter gasket, and otherwise "Switch on and test". So only the trays, the tank,
  the side and back panels, the shower screen, the thermostat and the control box come off without draining.
- Adding or leaving out a repair changes no other. A seized element stays seized until it's left out or
  switched off.

These are only tested:

- The final test takes 20 minutes with draining, and 5 without.
- The boiler comes out with the gauge on, and the pump with the fill valve on. Undoing that joint is part
  of the boiler's or the pump's own time, and its seal is charged.
- A double click or tap that zooms the drawing leaves the job as it was, and a held key counts once.

### Prices and the minimum charge

These are proved, in estimate.stet, tariff.stet, fairness.stet and book/before_minimum.stet:

- A visit's own minutes are exactly those of its removals, its repairs and its final test. It's charged for
  the greater of those and the minimum, once, and so is a return visit. With nothing picked, nothing is charged.
- Once a job takes at least the minimum, the minimum adds nothing to its total, whichever repairs are added.
- The total is the labor and the parts list, plus VAT. Labor and VAT are each rounded once, to the nearest cent.
- An item's own price is used in place of the list's, and setting it changes no other price.
- An estimate that was issued before there was a minimum keeps its letterhead and prices, and has no
  minimum, even in its offers and agreed total. Reading the old book or backup is only tested.
- Changing a job, or working out its prices and suggestions, never overflows or panics.

These are only tested:

- A rate is from 1 to 1000 euros, a price from 0 to 10000, VAT a whole number from 0 to 100, and the minimum
  a whole number of minutes from 0 to 240. Any other entry is refused with the reason, and its field goes
  back to the value in use. An emptied price goes back to the list's.
- An entry counts at Enter, or when its field or the page is left.
- The minimum is one of the prices, and 0 turns it off. It's 30 until it's changed, and prices that were
  saved or backed up before there was a minimum get 30.
- The minutes in a list of work add up to its Labor line. So a job under the minimum ends with "Up to the
  minimum charge", at the bench and on the copy. If that copy has two or more offers, it also says that
  together they can cost more than their sum.

### Suggestions and offers

These are proved, in suggestions.stet, fairness.stet and ticket.stet:

- A job is suggested, once, just when its part wears with age, it shares some dismantling with the estimate,
  and at least half of the minutes that it really takes are already covered.
- Suggestions go by their price now as a whole percent of their price later, rounded down, lowest first.
  Ties go to the lower price now, and then to the part that's earlier in the working order.
- The first three are offered, once each and in that order, unless the mechanic chooses otherwise.
- The extra price of a job, or of several together, is exactly what the total rises by when they're added,
  in any order. The price later is what they would be quoted alone, though that's only tested for each
  offer on an issued copy.
- Adding repairs never lowers the total, and never costs more than returning for them.
- The copy's two closing totals are the estimate with the offers added, and the estimate plus one visit for
  the offers alone. The saving is exactly their difference, and is never negative.

These are only tested:

- Panels and pipes can be picked, but aren't suggested.
- The bench, "Jobs to offer" and the copy all give the jobs in that order, each with its extra price. That
  price includes VAT and its rounding, so it can move by a cent as the estimate changes.
- A tick that was set or cleared by hand is saved, and counts whenever that job is suggested.
- The copy says that each offer's Later price is for a visit of its own, and also compares several offers
  together. It shows one saving, and with no offers it has no saving and no closing totals.

### Drafts and the list

It's proved, in book/book.stet and book/drafts.stet, that the book lists every issued estimate by year and
number, highest first, and that deleting a draft removes no other. These are only tested:

- A draft has today's prices, and its copy has today's date by the workshop's clock.
- Drafts are listed first, newest first, but not one that has no repair and no names. The estimate that was
  saved before there was a book is a draft. Only a draft can be deleted.
- A search goes by number, customer or machine, and ignores case and accents. A whole number, such as
  1/2027, doesn't also find 11/2027.
- Each tab has its own estimate open. A new tab begins with the one that was last opened in any.

### Issuing

These are proved, in book/book.stet and book/shelf.stet:

- The book takes a draft just when it has a repair and a customer, hasn't been issued before, and meets the
  rules under "Revising" if it's a revision.
- It gets that year's next number, which no other estimate in the book has, and is valid through the 30th
  day after its date. It has the draft's repairs, names and offers, and the same letterhead, prices and
  minimum.
- Issuing, answering and restoring never change or remove an issued copy. A book that can't be read counts
  as empty, so this doesn't protect its estimates.

These are only tested:

- It's dated on the day that the mechanic says yes. A blank name doesn't count as a customer.
- It stays a draft if it can't be saved, or if another tab changes it or the prices while "Issue" is asking.
- While the book has no issued estimate, the question also says to restore any backup first.

### The customer's answer

These are proved, in book/book.stet and book/issued.stet:

- An unanswered estimate is Waiting through its last valid day, and then Expired. Either way it can be
  declined, or accepted with any of its own offers. An answer can be taken back, and has to be before
  another is given. It changes no other estimate.
- Accepting one offer raises the total by exactly the extra price printed for it. Both come from the issued
  prices alone.
- The agreed total is the price of one job, made of the repairs and the accepted offers, so the rules of the
  work hold of it. It's never less than the copy's total, nor more than that and one return visit.

It's only tested that the list has the agreed total and the bench has the agreed job while an estimate is
Accepted, and that the copy's boxes stay empty.

### Revising

These are proved, in book/book.stet and book/drafts.stet:

- A revision is issued only if its original is in the book and isn't Replaced. It then names the original
  and makes it Replaced, and touches no other estimate. A Replaced one can't be answered.
- A revision may lack offers that are accepted on its original, but is issued only if just those were named
  to the mechanic. So it's refused if another tab changes which they are while "Issue" is asking. Issuing
  drops no other accepted offer, from any estimate.
- A draft is issued under its own id only if no revision names that id, so a revision can't take it for an
  original that was lost. That the page does this, with a new random id otherwise, is only tested.

These are only tested:

- "Revise" starts a draft with the names, the choices of jobs to offer, and the repairs plus any offers
  accepted by then. Pressing it again opens that draft, unless it has been deleted or emptied. A Replaced
  estimate can't be revised.
- The offers that a revision lacks are named in the original's order, at the bench, beside the copy and in
  the question that "Issue" asks, but never in print. They aren't added to it.

### Backups

These are only tested:

- A backup has the book with its answers, the drafts, the prices and the letterhead. Restoring replaces
  them all, and leaves the copy's language alone.
- A file is refused if it can't be wholly read, or if it lacks an estimate issued in this book. One with the
  same number but a different copy counts as lacking.
- A restore that's refused changes nothing that was saved, even in a browser that's really full. Only a
  change that hadn't been saved may be lost.

### Crashes and damaged data

What's saved or backed up is checked each time that it's read. It counts as unreadable if a price is outside
its limits, a seized element isn't worn, a number is there twice, or an accepted job wasn't offered. These
are only tested:

- Work that has been saved for five seconds outlasts a killed browser, however long the book. That goes for
  drafts, deletions, prices and the letterhead too. It comes back a moment after the page opens, though an
  older estimate may be the one at the bench. If the browser refuses to keep or put back the copy that this
  needs, the page says so.
- If the prices can't be read, the list's are used, and the page says so until the mechanic presses "I’ve
  checked my prices". That warning is backed up and restored with them.
- Drafts that can't be read are set aside, and the page says so until a draft is changed.
- If the issued estimates can't be read, the page says so, and issues nothing until a backup is restored or
  the mechanic chooses to go on without them.

## Limits

- **The machine is imagined.** It's a one-group heat exchanger whose times, list prices, joints and order
  of dismantling are examples, so no proof or test says that they're true of a real one. Times can't be
  changed from the page, and no native speaker has checked the Italian.
- **Correcting a time, a blocker, a seal or a rule of pricing in the source reprices the issued copies,**
  since they save only their prices. A version that does so has to keep the old ones for them.
- **A browser has room for about 10,000 issued estimates,** or about 2,500 if your prices or letterhead
  change before every one.
- **A full browser warns only once.** After "Your changes couldn't be saved" is dismissed, later drafts are
  listed as usual, but are gone after a reload.
- **A backup is refused once this book has issued an estimate that it lacks,** even the first one in an
  emptied browser. The file is still good. To read or print from it, restore it in another browser or a new
  browser profile, where the book is empty. To go on with it here:
  1. Print the estimates that it lacks, and save a backup of this book under another name.
  2. Close the page's tabs, and clear this site's data in the browser's settings. That erases this book,
     with its drafts and prices.
  3. Open the page, restore the older backup, and enter those estimates again. They get new numbers, so
     tell their customers. Two books can't be merged.
- **A number can be repeated** by separate browsers or a book restored from an old backup, with no warning,
  and by going on without a damaged book. Each book knows only the numbers that are in it.
- **If two tabs save within a fraction of a second,** one's change can be lost, even an issued estimate.
- **A Replaced estimate prints as it was issued,** with "Valid until" and the line to sign. Only the screen
  says that it's Replaced.
- **A tab that still has the page from before the minimum** can't read a book that this page has saved, and
  says so. Reload it, and don't choose to go on without the book.
- **Only Chromium has been tried,** and Stet's pages are experimental. The scripts in test/ and slow/ kill a
  real browser, with books of up to 10,000, but a power cut hasn't been tried.

## Finding your way in site/src

shop.stet is the estimate that's open, and bench/, drawing/ and customer/ show it. book/ has the book, with
issuing and restoring. saved_work.stet saves the drafts and settings, book/shelf.stet saves the book, and
crash_copy.stet brings work back after a crash. Tests are beside their subjects, and share the helpers in
testing/.

The page uses Stet's starter look, data_table, zoomable, gestures, tabs, combobox, dialog, toasts, tooltips,
uploads and icons. It leaves out these parts:

- **MultiSelect,** since the repairs are a list with a switch in it, and not chips.
- **extra/tree_view,** since a part can be in the way of several others, and a tree would repeat it.
- **extra/panes,** since the drawing already takes the room that's left, and stacks on a phone.
- **extra/undo,** since a second click takes a part off the job, and deleting a draft asks first.
- **The storage area `:unsent`,** for all but the book, since it copies the whole book at each save. That made
  a key take half as long again with 10,000 estimates.
- **storage.records,** since it saves too late for a restore to know that it has.

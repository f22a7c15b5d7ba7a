# While the Machine Is Open

A repair estimate for an espresso machine, picked from an exploded drawing. It charges shared
dismantling once, and shows which other jobs have become cheap.

- **Bench.** Click the worn parts, or find them by their English or Italian names. What must come
  off turns blue, a ring marks each new seal, and a green tag shows what a nearby job would add.
  If the heating element is seized, say so, and the boiler comes out too.
- **Customer's copy.** Choose which jobs to offer, and print the estimate in English or Italian. It
  compares doing them now with returning later.
- **Prices.** Enter your letterhead, hourly rate, VAT and the prices of spares and seals.

There's no server. Your prices and the one open estimate are kept in the browser.

    stet run --watch    # serves the page, and prints its address
    stet release        # writes the site to site/dist
    stet prove --thorough && stet test --thorough --scripts

It needs Node 22.15 or later, and its tests need Chromium. It's written in Stet, whose pages are
experimental, and has only been tried in Chromium.

## The rules that it keeps

These are **proved** of the calculations, for every choice of parts and all prices that can be entered.

| Rule | Where, in site/src |
|-|-|
| Each removal and refitting is charged once, however many repairs need it. | work.stet |
| Every worn part comes off, with all that's in its way. Nothing comes off before a part that blocks it. | job.stet, dismantling.stet |
| Every disturbed single-use seal is on the parts list, once, and no other seal is. | work.stet |
| The total is those minutes and that list, plus VAT. Labor and VAT are each rounded once, to the nearest cent. | estimate.stet, tariff.stet |
| A suggested job's extra price is exactly what the total rises by when it's added. Its price later is what it would be quoted alone. | suggestions.stet |
| Adding repairs to a job never lowers its total, and never costs more than returning for them. | fairness.stet |

These are only **tested**, mostly against figures worked out by hand: which jobs are suggested and in
what order, what else comes out for descaling or a seized element, all that the screens and the
printed copy show, the reading of typed prices, and saving. The proofs don't cover a calculation
that panics.

**Neither** can say that the data is true of a real machine. This one is an imagined one-group heat
exchanger, and its times, list prices, joints and order of dismantling are examples. They're the
tables in parts.stet, seals.stet and repairs.stet. Times can't be changed from the page. No native
speaker has checked the Italian.

## Where the brief was silent

- A job is suggested if its part wears with age, it shares some dismantling with the estimate, and
  at least half of its labor is already covered. Panels and pipes can be picked, but aren't suggested.
- Every visit has 20 minutes for draining and testing, so a return pays for that again.
- The copy offers the three biggest savings, unless the mechanic chooses otherwise.
- Several offers are compared with a single return visit that does them all, at today's prices. So
  their saving together is usually less than the sum of their savings.
- An extra price includes VAT and its rounding, so it can move by a cent as the estimate changes.

## Stet's parts

The page uses the starter's look, data_table, zoomable, tabs, combobox, dialog, toasts, tooltips and
icons. It leaves out these:

- **MultiSelect,** since the repairs are a list with a switch in it, and not chips.
- **extra/tree_view,** since a part can be in the way of several others, and a tree would repeat it.
- **extra/panes,** since the drawing already takes the room that's left, and stacks on a phone.
- **extra/undo,** since a second click takes a part off the job, and New estimate asks first.

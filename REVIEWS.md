# Reviews

## January 9, 2027, at e217e37

### What I tried

I used the built page in Chromium, by mouse and keys, and some throwaway page tests. Figures below
are for the example as it stood that day, when its year began on January 1, 2027.

- Forty generated boards, ten of them near the limits, each with one card split. The split's
  quantities and costs, the totals, each card's figure, the count of pairs shown and the best plan's
  gain all matched a model of my own.
- Best plan with 500 open cards and 25 contracts, with and without a limit. It took about two seconds
  at most.
- Splits with wrong quantities, Undo and Best plan choices. Double clicks, dragging, Ctrl+Z in a
  dialog, far dates, odd numbers in three languages, two tabs, and full storage.
- Malformed CSV files, a saved board that was cut short or forged, and replacing a board and getting
  it back.

I found no wrong sum. The three bugs are all in the forms.

### Bugs, worst first

**1. A number that a form can't read is erased by a click elsewhere in it, and a contract is then
saved without that tier.**

- Input: on the example, open Contracts and edit Northstar portfolio. In the second tier, type
  `$2,100,000` and `4.5%`. Click "Add a tier", give the new one `3,000,000` and `5`, and save.
- Right: the contract isn't saved, and the form says what form of number is wanted, as it does if
  Save is the very next click. The ticket says "When the product form or the contract form can't
  read a number, say what form is wanted".
- Seen: "Add a tier" empties both fields. A notice at the foot of the window quotes each, with "This
  page has changed, and your text may not have been saved", and no advice is given. Save then
  succeeds, with only the 1.5% and 5% tiers. Exam gloves go from −$26,345.36, with a lost tier
  flagged, to +$32,708.39 with no flag, and the total from +$25,766.80 to +$30,721.92.
- The product form does it too. Type `1,200 boxes` as the quantity and click Current supplier, or
  `$8.40` as the price and click New supplier. The field is emptied, and Save only says "Give the
  yearly quantity." Nothing wrong is saved there.

**2. A date form that was left open overwrites the date of a switch that another tab has made.**

- Input: on the example, click the date on Exam gloves, which is February 1, and leave that form
  open. In another tab, move Exam gloves to Switched, for November 1, 2027. The total is +$24,602.46.
  In the first tab, click "Save date".
- Right: the form is refused. README.md says "If another tab edits what you're editing, your form is
  refused", and the date is the one thing that this form edits. (It says that redating isn't an edit
  only of Split, which doesn't write the date.)
- Seen: the form closes with no word of the other tab. The switch is now dated February 1, the 4% tier
  of Northstar portfolio is lost, and the total is −$578.56.

**3. If another tab renames a product, its open Edit form silently drops what was typed.**

- Input: on the example, edit Saline flushes and type `9.00` as the new price. In another tab, rename
  it "Saline flushes 10 mL" and save. In the first tab, click "Save product".
- Right: by the same sentence of README.md, the form is refused and says why, as it does when the
  other tab changes a price.
- Seen: the form starts over, with the new name and `10.10`, and no message. Save then closes it as if
  it had worked, and the price is still $10.10. If the other tab removes the product, the form just
  vanishes.

### For the owner to decide

These follow README.md or the ticket, or aren't covered by them, but could hurt a buyer. I left out
the limits that earlier tickets settled.

- **Splitting a Switched card takes back part of a switch that has been made.** Split 1,000 off
  Isolation gowns, and the total falls from +$25,766.80 to +$20,222.39. The new card is On trial, and
  shows today in place of January 1. The form warns of the total, but not by how much. Should the
  approval cover both cards?
- **Importing a file from before a split counts the split quantity twice.** Split 8,000 off Saline
  flushes, and then import a price list that still has their row of 14,000. The two cards then have
  22,000, all of which counts toward thresholds, and there's no warning. Should there be one?
- **Whole units are counted card by card, which matters for a few costly ones.** Two pumps a year, at
  $50,000 and offered at $40,000 from July 1, save $10,000.00 this year. Split into one and one, each
  saves $0.00.
- **Only the split form refuses a name that's just invisible marks.** A zero-width space is accepted
  as "Approved by", which records an approval by nobody. As a contract's category it stops the rebate,
  though the Contracts screen then says that no product comes under it.
- In dark mode, the Products table still has rows darker than its panel.

## January 9, 2027, a second review, at 9eab065

The code hasn't changed since the review above, so its three bugs stand. I looked where it didn't.

### What I tried

I used the released page in Chromium. The example's year again began on January 1, 2027.

- 120 small generated boards, against a model that I wrote from README.md. It compared the warnings
  and their order, each card's flags and partners, the pairs, the contracts' tables, the statement's
  sum, the date dialog's range, best day and close calls, and the best plan with limits and ties.
  All matched.
- Exporting and importing 32 awkward names, such as `=SUM(A1)` and `Gauze 4"x4"`. None changed.
- 500 products with 100 contracts, and with 124,750 pairs. A move took under a second, and Best plan
  nine seconds at most. Fifteen quick changes of choice didn't pile up searches.
- The Products table's search, sorting and filters. The chart by mouse and by touch, half-typed and
  impossible dates, a year that has ended, Undo during a drag and after the Back button, long names,
  and six browser languages.

I found no wrong sum. Both bugs are small, and neither changes a total.

### Bugs, worst first

**1. The Products filters treat one supplier or category as two, if its capitals differ.**

- Input: on the example, edit Sutures and type `NORTHSTAR` as the current supplier. Under Products,
  open the Supplier filter and tick Northstar.
- Right: there's one Northstar, with 8 products. README.md says "Names match whatever their case",
  and the contracts go by that.
- Seen: the filter offers "Northstar 7" and "NORTHSTAR 1". Ticking Northstar leaves out Sutures,
  which are $372,750.00 a year of what its contract counts. An imported row whose category is
  `SURGERY` likewise gives "Surgery 2" and "SURGERY 1".

**2. In a German, French or Brazilian browser, a form refuses the very number that its advice gives.**

- Input: with the browser's language set to de-DE, fr-FR or pt-BR, edit Saline flushes, type `1,200`
  as the yearly quantity, and save. Or edit Northstar portfolio, and type `80,000` as a threshold.
- Right: the number is taken, or the advice gives a form that would be. The ticket says to "say what
  form is wanted", and the page writes its own figures with commas in those browsers too.
- Seen: `1,200` is refused with "Enter a whole number, such as 1,200, with no unit", and `80,000` with
  "Enter the threshold in dollars, such as 80,000". In German, `1.200` is refused as well, and Split
  refuses `8,000` with "a whole number from 1 to 13,999". `1200` works, but nothing says so.

### For the owner to decide

- **Past 16 open cards, a limit that the best plan fits within can still hide it.** Three cards, each
  10,000 a year at $10, are offered by Bolt at $10 from today, for $1,000 each. Bolt pays 10% from
  $250,000. Fourteen more such cards are offered elsewhere at $12. The plan is the three, for
  +$86,340.00, but with "At most" 3 its gain is $0.00. It does say "This may not be the best plan."
- **An import with the last four cells blank erases an offer that's on the board.** Such a row for IV
  start kits ends their trial and drops their offer, and the page only says "Added 0 products and
  updated 1." For Isolation gowns it also undoes the switch, and the total falls to +$9,688.00. That
  notice mentions only the approval. Should an import say which offers and switches it removes?
- **Moving a card out of Switched and back offers today's date, and not the one that it had.** Move
  Isolation gowns to Approved and back, and accept the date. January 1 becomes January 9, and the
  total goes from +$25,766.80 to +$25,358.99. The form doesn't mention the earlier date.
- If two CSV files are dropped on Import together, one is read, and nothing is said of the other.
- A dialog that vanished because another tab removed its product comes back by itself, on whatever
  screen is showing, if that tab then clicks Undo.

# Reviews

## January 9, 2027, at e217e37

### What I tried

I used the built page in Chromium, by mouse and keys, and some throwaway page tests. Figures below
are for the example as it stood that day, when its year began on January 1, 2027.

- Forty generated boards, ten of them near the limits, each with one card split. The split's
  quantities and costs, the totals, each card's figure, the count of pairs shown and the best plan's
  gain all matched a model of my own.
- Best plan with 500 open cards and 25 contracts, with and without a limit. It took about two seconds
  at most.
- Splits with wrong quantities, Undo and Best plan choices. Double clicks, dragging, Ctrl+Z in a
  dialog, far dates, odd numbers in three languages, two tabs, and full storage.
- Malformed CSV files, a saved board that was cut short or forged, and replacing a board and getting
  it back.

I found no wrong sum. The three bugs are all in the forms.

### Bugs, worst first

**1. A number that a form can't read is erased by a click elsewhere in it, and a contract is then
saved without that tier.**

- Input: on the example, open Contracts and edit Northstar portfolio. In the second tier, type
  `$2,100,000` and `4.5%`. Click "Add a tier", give the new one `3,000,000` and `5`, and save.
- Right: the contract isn't saved, and the form says what form of number is wanted, as it does if
  Save is the very next click. The ticket says "When the product form or the contract form can't
  read a number, say what form is wanted".
- Seen: "Add a tier" empties both fields. A notice at the foot of the window quotes each, with "This
  page has changed, and your text may not have been saved", and no advice is given. Save then
  succeeds, with only the 1.5% and 5% tiers. Exam gloves go from −$26,345.36, with a lost tier
  flagged, to +$32,708.39 with no flag, and the total from +$25,766.80 to +$30,721.92.
- The product form does it too. Type `1,200 boxes` as the quantity and click Current supplier, or
  `$8.40` as the price and click New supplier. The field is emptied, and Save only says "Give the
  yearly quantity." Nothing wrong is saved there.

**2. A date form that was left open overwrites the date of a switch that another tab has made.**

- Input: on the example, click the date on Exam gloves, which is February 1, and leave that form
  open. In another tab, move Exam gloves to Switched, for November 1, 2027. The total is +$24,602.46.
  In the first tab, click "Save date".
- Right: the form is refused. README.md says "If another tab edits what you're editing, your form is
  refused", and the date is the one thing that this form edits. (It says that redating isn't an edit
  only of Split, which doesn't write the date.)
- Seen: the form closes with no word of the other tab. The switch is now dated February 1, the 4% tier
  of Northstar portfolio is lost, and the total is −$578.56.

**3. If another tab renames a product, its open Edit form silently drops what was typed.**

- Input: on the example, edit Saline flushes and type `9.00` as the new price. In another tab, rename
  it "Saline flushes 10 mL" and save. In the first tab, click "Save product".
- Right: by the same sentence of README.md, the form is refused and says why, as it does when the
  other tab changes a price.
- Seen: the form starts over, with the new name and `10.10`, and no message. Save then closes it as if
  it had worked, and the price is still $10.10. If the other tab removes the product, the form just
  vanishes.

### For the owner to decide

These follow README.md or the ticket, or aren't covered by them, but could hurt a buyer. I left out
the limits that earlier tickets settled.

- **Splitting a Switched card takes back part of a switch that has been made.** Split 1,000 off
  Isolation gowns, and the total falls from +$25,766.80 to +$20,222.39. The new card is On trial, and
  shows today in place of January 1. The form warns of the total, but not by how much. Should the
  approval cover both cards?
- **Importing a file from before a split counts the split quantity twice.** Split 8,000 off Saline
  flushes, and then import a price list that still has their row of 14,000. The two cards then have
  22,000, all of which counts toward thresholds, and there's no warning. Should there be one?
- **Whole units are counted card by card, which matters for a few costly ones.** Two pumps a year, at
  $50,000 and offered at $40,000 from July 1, save $10,000.00 this year. Split into one and one, each
  saves $0.00.
- **Only the split form refuses a name that's just invisible marks.** A zero-width space is accepted
  as "Approved by", which records an approval by nobody. As a contract's category it stops the rebate,
  though the Contracts screen then says that no product comes under it.
- In dark mode, the Products table still has rows darker than its panel.

# Supplier Conversion Board

A purchasing board that shows the true saving from switching hospital supplies. Cheaper gloves can
lose money if buying them forfeits a rebate on everything else, and this page shows when.

It runs in the browser, with no server, and keeps your board there. It's written in Stet, whose
pages are experimental. It has been tried only in Chromium.

## Using it

    stet run --watch    # serves it at http://127.0.0.1:8080
    stet release        # writes the site to site/dist

The first visit shows a made-up example. **File** starts an empty board, saves or opens one, and
downloads a statement of the total, line by line.

1. Add your products, or import them from a CSV file under **Products**. Include what you won't
   switch, since it counts toward thresholds.
2. Add your rebates under **Contracts**. Each has tiers, by spending or by share of a category.
3. Move cards through Staying, On trial, Approved and Switched, by dragging, by the keys or from a
   card's menu. While you hold a card over Switched, the total and the meters show what it would do.
4. Choose each switch's date on a chart of its saving, where a threshold shows as a cliff.
5. Or let **Best plan** find the set of switches that saves the most.

Beside the board are the thresholds that are lost, close, at risk or going, over the three years
that the totals count, and the pairs of switches that only pay together. The last 100 changes can be
undone, until the page is reloaded or another tab changes the board.

## Forms and names

A form saves all that you typed, or keeps it and says why it saved nothing.

- A number or a date that can't be read stays in its field, whatever else you click, and saving is
  refused with that field's advice. Picking a date from the chart or its button does replace it.
- A tier that's wholly blank is ignored. So are a replacement's fields while its box is unticked.
- If another tab edits what you're editing, your form is refused, and has to be opened again. So a
  product's form never writes over a date or details that another tab set after it opened.
- "Save date" and "Switch" are refused if another tab has changed that card's column or date. Changes
  to other cards don't stop them, and nor does a new price or quantity.
- If another tab renames or removes a product, its Edit, date and approval forms stay open, keep what
  was typed, and refuse to save. The approval form does too if another tab records one first.
- A dialog that shows an approval won't withdraw it after a rename or a removal, or once another tab
  has withdrawn or replaced it.
- A change that the other tab has undone stops nothing. A form that you've closed stays closed.
- A name that's only invisible marks and spaces counts as a blank, wherever it's typed or imported,
  and so does any such cell of a CSV file. So no approval can be recorded without a name that shows.
- A board that was saved with such a name still opens, with the same total and approvals. The name
  counts as a blank when its own form is next saved.
- Under Products, the Supplier and Category filters have one entry for names that match, under one of
  their spellings. Each product keeps the spelling that was typed.

## Splitting a product

To convert one hospital first, or only as much as a tier can spare, choose **Split** from the menu of
a card whose yearly quantity is 2 or more. Give the new card's name, and the quantity that goes to it.

- The old card keeps its name, its place, any approval, and the rest of the quantity.
- The new card has the same category, unit, supplier, prices, replacement and date, and goes just
  below the old one.
- **The new card has no approval,** since an approval is for one named product. So if the old card is
  under Approved or Switched, the new one goes under On trial, and what's split off a switched card
  leaves the total until it's approved and switched too. The form says so beforehand.
- The switching cost is shared by quantity. The new card's share is rounded to the nearest cent, with
  half a cent going up, and the old card keeps the rest.
- From then on, they're two ordinary products. Under Best plan, the old card keeps its choice, and
  the new one is Open. One Undo takes a split back, along with any choice for the new card.
- The name must be one that isn't on the board, and the quantity a whole number that leaves each card
  at least 1. A full board is refused, and so is a product that another tab has edited or removed
  since the form opened. The form then says why, and keeps what was typed.
- Moving, redating or approving a card isn't an edit. If another tab has done that, the card is split
  as it now stands.

## Best plan

A card's own figure holds only while the others stay put, so this screen tries them in combination.

- You choose the goal (three years, or this year), which columns' cards are considered, whether each
  of those is open, included or left out, and at most how many new switches there may be, counting
  those included. If more than that are included, there's no plan.
- Switched cards stay as they are, and count in every total. Each other card takes the date that its
  own figure assumes.
- The plan is the set that keeps your choices and has the highest total for the goal. A tie goes to
  fewer switches, and then to the set whose sorted names come first alphabetically, ignoring case.
- **That's exact for up to 16 open cards.** With more, it says "This may not be the best plan." Even
  then, no change to one or two cards that your choices allow improves it, and nor does switching
  every open card, if that's allowed.
- It shows the whole board's totals, the tiers that the plan loses, and what adding or dropping each
  card alone would change, even where your choices forbid that. It follows the board, in any tab.
- "Make these switches" is offered only if every card in the plan has its approval. Otherwise "Start
  the trials" moves the plan's Staying cards that need approval to On trial. One Undo takes either
  back. Both return you to the board, and both are refused if another tab has just changed it.
- Your choices last until the page is reloaded or another board is opened, by any tab or by Undo or
  Redo. They aren't saved. One for a card that isn't considered is ignored until it is.
- The search runs in the background, and only while that screen shows. In Chromium, with 500 products
  and 25 contracts, it took under a second for 16 or 100 open cards, and five seconds for all 500.

## The rules that it keeps

The proofs are about the code in site/src/rules. They measure each figure against truth.stet, a plain
statement of what a year costs, which calls none of the code that it judges. They show that an answer
is right, but not that one always comes. Three things are only tested throughout:

- that no sum overflows within the limits below
- that two spellings of a name match
- all that the page does, which includes reading forms and CSV files, passing the rules the right
  board and day, and drawing their answers. So a figure is proved right for the board as it's saved,
  but it isn't proved that a form saves all that you typed.

**A reported saving includes rebate changes and switching costs, to the cent.**
- Proved: the year's total is its cost with no switches less its cost with them, where a cost is
  invoices plus switching costs less every contract's rebate. Each of those parts is right too. With
  nothing switched, the total is zero.
- Proved: a cost uses the right dates and days for its year, the right number of units moved, and the
  right purchases for each contract. A rebate is paid at the highest tier that's met, is rounded to
  the nearest cent, and is never more than the spending that it's paid on.
- Proved: a card's figure, each day on its chart, the drag preview, the forecast, both three-year
  totals and a pair's figures are each the true difference between the boards that they compare.
- Proved: the amounts on the statement's lines are true, and add up to the total. Which product a
  line is put down to, its notes, and writing it as CSV are only tested.
- Proved: when you move the contract year later, the number of switches that it would count again is
  right.

**A product can't be switched without its recorded clinical approval.**
- Proved: every approved or switched product has an approval for the product, supplier and item that
  are on its card now, and no switch is dated before its approval. An approved product is never
  refused a switch from that day on.
- Proved: no approval is recorded unless its approver's name shows. Which characters count as
  invisible is only tested, and a saved board may already have an approval without such a name.
- Proved: within a board, only recording an approval adds one, and only moving or redating a card
  makes a switch. An import never approves, switches or redates anything. It only changes the cards
  that it names, and only withdraws an approval if the replacement has changed. That it does take in
  each row's figures is only tested.
- Checked as a saved board is read: it's refused if an approved or switched product lacks its
  approval, or a switch is dated before it. Opening a file, Undo and Redo put a whole board in place,
  with its approvals.
- The page records who approved, as it's typed. It can't know that they really did.

**The same choices and dates give the same total, in whatever order the cards were moved.**
- Proved: putting a card down sets its stage and date, and changes nothing else but the cards'
  order. If it's refused, nothing changes. Two boards with the same year, contracts and choices have
  the same total.
- Proved: approving, withdrawing, redating, editing, adding or removing a product leaves every other
  card as it was, and changing a contract leaves them all.
- Proved: removing a contract removes that one, and leaves the others as they were.
- Proved: an edit of a product, a contract, or the board's name and year never writes over anything
  but what its form began with.
- Proved: the date form only saves if its card has the name, column and date that the form began
  with. It then gives that card its date, and leaves every other as it was. A change to another card
  never stops it.
- Only tested: that a form stays open with its text, the reason that it gives, and that an approval
  is refused after a rename.

**A split keeps the whole quantity and switching cost, and changes no other card.**
- Proved: the two cards' quantities and switching costs add up exactly to what the one card had. The
  new card has the name and quantity that were given, its share of the cost to the nearest cent, and
  the old card's other details and date.
- Proved: the old card keeps its name, column, date and approval. The new one comes next in the
  cards' order, with no approval. It's under Staying if the old one is, and otherwise On trial. So
  splitting a switched card can change the board's total.
- Proved: no other card and no contract changes, and a refused split changes nothing. A split is made
  just when the product hasn't been edited or removed since its form opened, the board has room, the
  name is free, and each card gets at least 1.
- Only tested: which cards offer Split, the reasons that the form gives, Undo, and the two cards'
  choices under Best plan.

**The best plan keeps your choices, and its totals are the board's.**
- Proved: a plan picks every included card, none that's left out or not considered, and no more than
  the limit. There's no plan only if more than that are included.
- Proved: with up to 16 open cards, no other set that keeps your choices saves more, or as much with
  fewer switches.
- Proved: with more open cards, the plan is marked as perhaps not the best. It still can't be
  improved, within your choices, by changing one or two cards or by switching every open card.
- Proved: unless you include a card, the plan's gain is never negative.
- Proved: its dates, its totals and their parts, its gain and each card's change are true. It flags
  the tiers that it loses, by the same rules as a card.
- Proved: the same cards give the same plan, in whatever order they were moved.
- Proved: on the board that a plan was worked out for, its switches are made just when all its cards
  have their approvals, and the board's totals are then the plan's. Starting the trials moves just
  its Staying cards that lack one. Neither changes any other card, or anything if it's refused.
- Only tested: that the names settle a tie, that the search ends, reading "At most", which button is
  offered, and when the choices are forgotten.

**Warnings and pairs.**
- Proved: if the switched cards lower a contract's rate in any of the three years, it has a warning.
  It has one for a rate that's lost this year, and for each that's lower than the year before's.
- Proved: if any of the cards on trial or approved, alone or together, would lower a rate in one of
  those years, the contract has a warning of that rate or a lower one, for that year or before.
- Proved: the year, the rates and the amount are true in every warning of a tier that's lost, going
  or at risk, and a risk's figures are those of switching the products that it names.
- Proved: a contract with a tier that's close has a warning of that, or of a risk, or of a fall next
  year. The rates and the spare spending are true in one that says it's close.
- Proved: the tiers that a card and its date dialog flag as lost are really lost, in the year that's
  named. If its switch lowers a rate in any of the three years, it has a flag for that year or
  before, for a fall to that rate or a lower one. No flag repeats an earlier one.
- Proved: every two switches that only pay together this year, on their planned dates, are listed as
  a pair, and no others are. Two that only pay together over three years aren't listed.
- Only tested: that each card gets its own risks, that no warning repeats another, that a later
  year's risk doesn't hide a tier that's close, the amount for such a tier, the date dialog's close
  calls, the partners that a card names, and the order of both lists.

The rules are also compared with a separate model, on generated boards that have various contract
years, three suppliers, products with no offer, and thresholds that are met exactly. The page's
figures are read back against that model, and against a small board that was worked out by hand. The
page tests also cover dragging, the keys, mistakes in forms, files, two tabs at once, a phone's width
and the largest board.

## What the brief left open

- All contracts share one contract year. Supplies are used evenly through it, and the whole units
  that fall on or after a switch's date go to the new supplier.
- A year that starts on February 29 has its anniversaries on February 28, so it ends on the 27th and
  has 365 days.
- Whole units are counted card by card, so the two cards of a split, switched on one day, may move
  one unit fewer that year than the one card would have.
- The highest tier that's met is paid from the first dollar, and half a cent rounds up. Meeting a
  threshold exactly is enough. A share is of dollars, not units. Contracts with one supplier add up.
- Only cards under Switched count in the total, even if their dates are still to come. Another
  card's figure assumes its planned date, or today if that has passed.
- A card's figure is what its switch adds with the other cards as they are, so the cards needn't add
  up to the total. Pairs are judged on this year, and on their planned dates.
- Switching costs fall in the first year, whatever the date. Later years assume the same prices,
  quantities and contracts.
- Changing the contract year doesn't start afresh. Earlier switches are counted again, savings and
  switching costs both, until you edit those products. When you move the start to a later day, the
  form says how many switches are dated before that day, and you can still save.
- An approval can't be entered with a future date. Changing a product's name, or its replacement's
  supplier or item, withdraws the approval and puts the card back on trial.
- Withdrawing an approval erases it and undoes the switch, even if the replacement has been bought
  for months.
- Warnings and flags cover this year, next year and the year after next. Nothing is warned of beyond
  the third year.
- A tier is lost if the switched cards lower this year's rate. It goes next year, or the year after
  next, if that year's rate is lower than the year before's.
- A tier is at risk in a year if it's met then with only the switched cards, and would be missed if
  any one or more of the cards on trial or approved were switched as planned. The rest may fall
  through, so none is counted on to make up for them. The rates and the amount are that year's.
- A risk from one card is left out if an earlier year's risk from that card, on that contract, falls
  as low. A risk from several is left out if another risk that's shown for that contract, in that
  year or an earlier one, falls as low.
- Tiers that are lost come first, and then the rest, by their amounts.
- A card and its date dialog flag each tier that the switch loses, in any of the three years. A
  later year's flag is left out if an earlier one for that contract falls as low.
- A threshold is close when less than 5% of the spending that meets it this year is spare. That
  isn't said of a contract that's at risk this year or going next year. No other warning hides it.
- The date dialog flags a tier that the switch leaves close, if the switch takes spending from the
  contract's supplier, or keeps the same tier with less to spare.
- Names match whatever their case, the spaces between their words, or any invisible marks that were
  pasted with them. Punctuation and accents count, and "Med Line" isn't "Medline".
- A tie between plans compares names a character at a time, so "Item 10" comes before "Item 2". An
  accented letter sorts with its plain one. Two cards of one name, which only a hand-edited or very
  old file can have, go in the order that they were added.
- An imported row replaces all of a product's details. Four blank offer cells remove its offer, and
  any trial, approval or switch. A row from before a split restores the old card's whole quantity.
- A card that's moved out of Switched and back is offered today's date, if its own has passed.
- If a browser's language has a decimal comma, numbers may have to be typed without thousands
  separators.
- If the browser's storage is full, a form's change is made in that tab alone, and a notice says that
  it couldn't be saved. Save the board to a file before you reload.
- An export writes codes such as 007 and 3-4 as they are, and a spreadsheet may turn them into a
  number or a date. Imported again, such a product would be added twice, and such a replacement
  would lose its approval.
- Money is in US dollars, and a price is in whole cents, so enter gloves by the box. A board holds
  500 products, of up to $1 billion a year each.

## The code

| In site/src | |
|-|-|
| rules/ | The types, the sums and their claims, with no page in them. Start at truth.stet, saving.stet and product.stet, and for the best plan at proposal.stet |
| rules/proofs/ | The lemmas behind those claims |
| session.stet, planning.stet, moves.stet, files.stet, popups.stet | The page's state, and what changes it |
| views/ | What's drawn, each with its styles and tests |

    stet prove --thorough && stet test --thorough --scripts

It uses Stet's look, sortable, data_table, undo, uploads, icons, dialog, toasts, tabs, menus,
tooltips, shortcuts and combobox. It leaves out panes, since the side column wraps under the board on
a narrow screen and has no need to be resized. The meters and the chart are drawn by hand, since Stet
has no part for charts.

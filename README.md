# Supplier Conversion Board

This board is for a hospital buyer who is weighing cheaper supplies. A cheaper product can lose
money, because buying it elsewhere may forfeit a rebate on everything else from the old supplier. The
board shows each switch's true saving, with prices, rebates and switching costs all counted.

It runs in the browser, with no server, and keeps your board there. It's written in Stet, whose pages
are experimental, and it has been tried only in Chromium.

## Getting started

Run `stet run --watch` in this folder, and open http://127.0.0.1:8080. To host the page yourself,
`stet release` writes it to site/dist.

The first visit shows a made-up example. The **File** menu starts an empty board, saves or opens one,
and downloads a statement of the total, line by line. This is how you use a board of your own.

1. Add your products, or import them from a CSV file under **Products**. Include what you won't
   switch, since it counts toward thresholds.
2. Add your rebates under **Contracts**. Each has tiers, by spending or by share of a category.
3. Move cards through Staying, On trial, Approved and Switched, by dragging, by the keys or from a
   card's menu. While you hold a card over Switched, the total and the meters show what it would do.
4. Choose each switch's date on a chart of its saving, where a threshold shows as a cliff.
5. Watch the warnings and the pairs beside the board, or let **Best plan** find the set of switches
   that saves the most.

### A cheaper product that loses money

This example starts its contract year today, so its figures are the same on any day.

1. Choose **File**, and then **Start an empty board…**. Name it `Hillside`, set "Contract year
   starts" to today's date, and click **Start**.
2. Click **Add product**, fill in the Gloves column below, and click **Save product**. The card shows
   +$9,500.00, since the board knows of no rebate yet.
3. Add the Packs in the same way, but untick "A replacement is on offer".

   | Field | Gloves | Packs |
   |-|-|-|
   | Name | `Gloves` | `Packs` |
   | Category | `Gloves` | `Surgery` |
   | Yearly quantity | `10000` | `1000` |
   | Current supplier | `Acme` | `Acme` |
   | Current price per unit ($) | `10` | `200` |
   | New supplier | `Bolt` | |
   | Replacement item | `Nitrile gloves` | |
   | New price per unit ($) | `9` | |
   | Switching cost ($) | `500` | |

4. Under **Contracts**, click **Add contract**. Name it `Acme rebate`, and give `Acme` as the
   supplier. Fill in its tier to read from `250000` dollars a year, pays `5` percent, and click
   **Save contract**.
5. Go back to **Board**. The Gloves card now shows −$5,500.00, and "Loses the 5% tier of Acme rebate".
6. From that card's menu, choose **Move to Switched**. Type `Dr. Lund` under "Approved by", and click
   **Record approval**. Keep today's date, and click **Switch**.

The true saving is now **−$5,500.00**, and these are its parts.

| Part | Amount | Why |
|-|-|-|
| Price changes | +$10,000.00 | Each of 10,000 units costs $1 less. |
| Rebate changes | −$15,000.00 | Acme paid 5% of $300,000. It now sells $200,000, and pays nothing. |
| Switching costs | −$500.00 | They're paid once. |

**Undo** takes the switch back.

## The board's rules

### How a saving is worked out

- The total is what the contract year would cost with no switches, less what it costs with the cards
  under Switched. Those count even if their dates are still to come, and no other card counts.
- Supplies are used evenly through the year, and the whole units that fall on or after a switch's
  date go to the new supplier.
- Switching costs fall in the first year, whatever the date. Later years assume the same prices,
  quantities and contracts.
- A card's figure is what its switch adds with the other cards as they are, so the cards needn't add
  up to the total. A card that isn't switched assumes its planned date, or today if that has passed.
  So a card that's moved out of Switched and back is offered today's date, if its own has passed.
- A contract pays the highest tier that's met, from the first dollar, and half a cent rounds up.
  Meeting a threshold exactly is enough. A share is of dollars, not units. Contracts with one
  supplier add up.

### The contract year

- All contracts share one contract year. A year that starts on February 29 has its anniversaries on
  February 28, so it ends on the 27th and has 365 days.
- Changing the contract year doesn't start afresh. Earlier switches are counted again, savings and
  switching costs both, until you edit those products. When you move the start to a later day, the
  form says how many switches are dated before that day, and you can still save.

### Approvals

- A product can't be approved or switched without its recorded clinical approval, and no switch can
  be dated before that. An approval can't be entered with a future date.
- Changing a product's name, or its replacement's supplier or item, withdraws the approval and puts
  the card back on trial.
- Withdrawing an approval erases it and undoes the switch, even if the replacement has been bought
  for months.
- The page records who approved, as it's typed. It can't know that they really did.

### Warnings, flags and pairs

Warnings are beside the board, and flags are on a card and its date form. Both cover the three years
that the totals count, which are this year, next year and the year after next, and nothing beyond.

- A tier is **lost** if the switched cards lower this year's rate. It **goes** next year, or the year
  after next, if that year's rate is lower than the year before's.
- A tier is **at risk** in a year if it's met then with only the switched cards, and would be missed
  if any one or more of the cards on trial or approved were switched as planned. The rest may fall
  through, so none is counted on to make up for them. The rates and the amount are that year's.
- A risk from one card is left out if an earlier year's risk from that card, on that contract, falls
  as low. A risk from several is left out if another risk that's shown for that contract, in that
  year or an earlier one, falls as low.
- A tier is **close** when less than 5% of the spending that meets it this year is spare. That isn't
  said of a contract that's at risk this year or going next year. No other warning hides it.
- Tiers that are lost come first, and then the rest, by their amounts.
- A card and its date form flag each tier that the switch loses. A later year's flag is left out if
  an earlier one for that contract falls as low.
- The date form also flags a tier that the switch leaves close, if the switch takes spending from the
  contract's supplier, or keeps the same tier with less to spare.
- The pairs of switches that only pay together are listed beside the board too. They're judged on
  this year and on their planned dates, so two that only pay together over three years aren't listed.

### Best plan

A card's own figure holds only while the others stay put, so this screen tries them in combination.

- You choose the goal (three years, or this year), which columns' cards are considered, whether each
  of those is open, included or left out, and at most how many new switches there may be, counting
  those included. If more than that are included, there's no plan.
- Your choices last until the page is reloaded or another board is opened, by any tab or by Undo or
  Redo. They aren't saved. One for a card that isn't considered is ignored until it is.
- Switched cards stay as they are, and count in every total. Each other card takes the date that its
  own figure assumes.
- The plan is the set that keeps your choices and has the highest total for the goal. **That's exact
  for up to 16 open cards.** With more, it says "This may not be the best plan." Even then, no change
  to one or two cards that your choices allow improves it, and nor does switching every open card, if
  that's allowed.
- A tie goes to fewer switches, and then to the set whose sorted names come first alphabetically,
  ignoring case. Names are compared a character at a time, so "Item 10" comes before "Item 2", and an
  accented letter sorts with its plain one. Two cards of one name, which only a hand-edited or very
  old file can have, go in the order that they were added.
- The screen shows the whole board's totals, the tiers that the plan loses, and what adding or
  dropping each card alone would change, even where your choices forbid that. It follows the board,
  in any tab.
- "Make these switches" is offered only if every card in the plan has its approval. Otherwise "Start
  the trials" moves the plan's Staying cards that need approval to On trial. One Undo takes either
  back. Both return you to the board, and both are refused if another tab has just changed it.
- The search runs in the background, and only while that screen shows. In Chromium, with 500 products
  and 25 contracts, it took under a second for 16 or 100 open cards, and five seconds for all 500.

### Splitting a product

To convert one hospital first, or only as much as a tier can spare, choose **Split** from the menu of
a card whose yearly quantity is 2 or more. Give the new card's name, and the quantity that goes to it.

- The name must be one that isn't on the board, and the quantity a whole number that leaves each card
  at least 1. A split is refused on a full board.
- The old card keeps its name, its place, any approval, and the rest of the quantity. The new card
  has the same category, unit, supplier, prices, replacement and date, and goes just below it.
- **The new card has no approval,** since an approval is for one named product. So if the old card is
  under Approved or Switched, the new one goes under On trial, and what's split off a switched card
  leaves the total until it's approved and switched too. The form says so beforehand.
- The switching cost is shared by quantity. The new card's share is rounded to the nearest cent, with
  half a cent going up, and the old card keeps the rest.
- From then on, they're two ordinary products. Whole units are counted card by card, so the two,
  switched on one day, may move one unit fewer that year than the one card would have.
- Under Best plan, the old card keeps its choice, and the new one is Open. One Undo takes a split
  back, along with any choice for the new card.

### Importing and exporting products

- An imported row replaces all of a product's details. Four blank offer cells remove its offer, and
  any trial, approval or switch. A row from before a split restores the old card's whole quantity.
- An export writes codes such as 007 and 3-4 as they are, and a spreadsheet may turn them into a
  number or a date. Imported again, such a product would be added twice, and such a replacement
  would lose its approval.

### Names

- Names match whatever their case, the spaces between their words, or any invisible marks that were
  pasted with them. Punctuation and accents count, and "Med Line" isn't "Medline".
- Under Products, the Supplier and Category filters have one entry for names that match, under one of
  their spellings. Each product keeps the spelling that was typed.
- A name that's only invisible marks and spaces counts as a blank, wherever it's typed or imported,
  and so does any such cell of a CSV file. So no approval can be recorded without a name that shows.
- A board that was saved with such a name still opens, with the same total and approvals. The name
  counts as a blank when its own form is next saved.

### Forms

- A form saves all that you typed, or keeps it and says why it saved nothing.
- A number or a date that can't be read stays in its field, whatever else you click, and saving is
  refused with that field's advice. Picking a date from the chart or its button does replace it.
- A tier that's wholly blank is ignored. So are a replacement's fields while its box is unticked.

### Working in two tabs

If another tab changes what a form is about, the form stays open with what you typed, and refuses to
save. So it never writes over a date or details that were set after it opened, and has to be opened
again. Every form is refused if its product or contract has been renamed or removed, and they differ
in what else stops them.

| Form | It's also refused if another tab has | It isn't stopped by |
|-|-|-|
| Edit product, and Split | edited any of the product's details | moving, redating or approving the card, which is then edited or split as it now stands |
| "Save date" and "Switch" | changed the card's column or date | a new price or quantity |
| Record approval | recorded an approval first, or changed the replacement | a new price, quantity or date |
| Withdraw approval | withdrawn or replaced that approval | a new price, quantity or date |
| Edit contract | edited the contract | changes to other contracts |
| Name and contract year | changed either of them | changes to contracts |

No form is refused just because another card has changed, or for a change that the other tab has
undone. A form that you've closed stays closed.

### Undo, storage and limits

- The last 100 changes can be undone, until the page is reloaded or another tab changes the board.
- If the browser's storage is full, a form's change is made in that tab alone, and a notice says that
  it couldn't be saved. Save the board to a file before you reload.
- Money is in US dollars, and a price is in whole cents, so enter gloves by the box.
- A board holds 500 products, of up to $1 billion a year each.
- If a browser's language has a decimal comma, numbers may have to be typed without thousands
  separators.

## What's proved, and what's only tested

The proofs are about the code in site/src/rules. They measure each figure against truth.stet, a plain
statement of what a year costs, which calls none of the code that it judges. They show that an answer
is right, but not that one always comes. Three things are only tested throughout.

- It's only tested that no sum overflows within the limits above.
- It's only tested that two spellings of a name match.
- All that the page does is only tested. That includes reading forms and CSV files, passing the rules
  the right board and day, and drawing their answers. So a figure is proved right for the board as
  it's saved, but it isn't proved that a form saves all that you typed.

The rules are also compared with a separate model, on generated boards that have various contract
years, three suppliers, products with no offer, and thresholds that are met exactly. The page's
figures are read back against that model, and against a small board that was worked out by hand. The
page tests also cover dragging, the keys, mistakes in forms, files, two tabs at once, a phone's
width, the largest board and the example above.

### A reported saving includes rebate changes and switching costs, to the cent

These things are proved.

- The year's total is its cost with no switches less its cost with them, where a cost is invoices
  plus switching costs less every contract's rebate. Each of those parts is right too. With nothing
  switched, the total is zero.
- A cost uses the right dates and days for its year, the right number of units moved, and the right
  purchases for each contract. A rebate is paid at the highest tier that's met, is rounded to the
  nearest cent, and is never more than the spending that it's paid on.
- A card's figure, each day on its chart, the drag preview, the forecast, both three-year totals and
  a pair's figures are each the true difference between the boards that they compare.
- The amounts on the statement's lines are true, and add up to the total.
- When you move the contract year later, the number of switches that it would count again is right.

Which product a statement's line is put down to, its notes, and writing it as CSV are only tested.

### A product can't be switched without its recorded clinical approval

These things are proved.

- Every approved or switched product has an approval for the product, supplier and item that are on
  its card now, and no switch is dated before its approval. An approved product is never refused a
  switch from that day on.
- No approval is recorded unless its approver's name shows, though a saved board may already have one
  without such a name.
- Within a board, only recording an approval adds one, and only moving or redating a card makes a
  switch. An import never approves, switches or redates anything. It only changes the cards that it
  names, and only withdraws an approval if the replacement has changed.

Opening a file, Undo and Redo put a whole board in place, with its approvals. A saved board is checked
as it's read, and is refused if an approved or switched product lacks its approval, or a switch is
dated before it. Which characters count as invisible is only tested, and so is that an import takes
in each row's figures.

### The same choices and dates give the same total, in whatever order the cards were moved

These things are proved.

- Putting a card down sets its stage and date, and changes nothing else but the cards' order. If it's
  refused, nothing changes. Two boards with the same year, contracts and choices have the same total.
- Approving, withdrawing, redating, editing, adding or removing a product leaves every other card as
  it was, and changing a contract leaves them all.
- Removing a contract removes that one, and leaves the others as they were.

### A form doesn't write over another tab's work

These things are proved.

- An edit of a product, a contract, or the board's name and year never writes over anything but what
  its form began with.
- The date form only saves if its card has the name, column and date that the form began with. It
  then gives that card its date, and leaves every other as it was. A change to another card never
  stops it.
- An approval is only recorded if its card has none, and has the name and replacement that the form
  began with. One is withdrawn just when its card has the name and approval that its dialog began
  with.

It's only tested that a form stays open with its text, and that it gives the right reason.

### A split keeps the whole quantity and switching cost, and changes no other card

These things are proved.

- The two cards' quantities and switching costs add up exactly to what the one card had. The new card
  has the name and quantity that were given, its share of the cost to the nearest cent, and the old
  card's other details and date.
- The old card keeps its name, column, date and approval. The new one comes next in the cards' order,
  with no approval. It's under Staying if the old one is, and otherwise On trial. So splitting a
  switched card can change the board's total.
- No other card and no contract changes, and a refused split changes nothing. A split is made just
  when the product hasn't been edited or removed since its form opened, the board has room, the name
  is free, and each card gets at least 1.

Which cards offer Split, the reasons that the form gives, Undo, and the two cards' choices under Best
plan are only tested.

### The best plan keeps your choices, and its totals are the board's

These things are proved.

- A plan picks every included card, none that's left out or not considered, and no more than the
  limit. There's no plan only if more than that are included.
- With up to 16 open cards, no other set that keeps your choices saves more, or as much with fewer
  switches. With more, the plan is marked as perhaps not the best. It still can't be improved, within
  your choices, by changing one or two cards or by switching every open card.
- Unless you include a card, the plan's gain is never negative.
- Its dates, its totals and their parts, its gain and each card's change are true. It flags the tiers
  that it loses, by the same rules as a card.
- The same cards give the same plan, in whatever order they were moved.
- On the board that a plan was worked out for, its switches are made just when all its cards have
  their approvals, and the board's totals are then the plan's. Starting the trials moves just its
  Staying cards that lack one. Neither changes any other card, or anything if it's refused.

That the names settle a tie, that the search ends, reading "At most", which button is offered, and
when the choices are forgotten are only tested.

### The warnings, flags and pairs are true

These things are proved.

- If the switched cards lower a contract's rate in any of the three years, it has a warning. It has
  one for a rate that's lost this year, and for each that's lower than the year before's.
- If any of the cards on trial or approved, alone or together, would lower a rate in one of those
  years, the contract has a warning of that rate or a lower one, for that year or before.
- The year, the rates and the amount are true in every warning of a tier that's lost, going or at
  risk, and a risk's figures are those of switching the products that it names.
- A contract with a tier that's close has a warning of that, or of a risk, or of a fall next year.
  The rates and the spare spending are true in one that says it's close.
- The tiers that a card and its date form flag as lost are really lost, in the year that's named. If
  its switch lowers a rate in any of the three years, it has a flag for that year or before, for a
  fall to that rate or a lower one. No flag repeats an earlier one.
- Every two switches that only pay together this year, on their planned dates, are listed as a pair,
  and no others are.

It's only tested that each card gets its own risks, that no warning repeats another, and that a later
year's risk doesn't hide a tier that's close. So are the amount for such a tier, the date form's
close calls, the partners that a card names, and the order of both lists.

## The code

A change has to pass `stet prove --thorough`, and then `stet test --thorough --scripts`. In the code,
a `Board` is all that's saved, and a `Proposal` is what the page calls a plan.

| In site/src | What's there |
|-|-|
| rules/ | The types, the sums and their claims are here, with no page in them. Start at truth.stet, saving.stet and product.stet. What each form saves is in edits.stet, the three years in horizon.stet, and the best plan in proposal.stet. |
| rules/specs/, rules/proofs/ | The first says what the claims about warnings and flags mean, and the second has the lemmas behind all the claims. |
| session.stet, planning.stet, moves.stet, files.stet, popups.stet | These hold the page's state, and change it. |
| views/ | These draw the page, each with its styles. A form's number goes in one of the inputs in numbers.stet. |

A test goes in the .tests file beside the code that it's about, unless it's one of these.

| In site/src | It tests |
|-|-|
| form_conflicts.tests | any form against another tab |
| views/form.tests | every form on a number or a date that can't be read |
| invisible_names.tests | names that don't show, wherever they're typed or imported |
| figures.tests | the page's figures against the model |
| large.tests | the largest board |
| readme.tests | the worked example above |

The page tests share their boards, their steps and the table of forms from testing/. The rules' tests
share rules/helpers.tests, and the model in rules/model.tests. That model, truth.stet and the spec
functions stay apart from the code that they check, even where they look like copies of it.

The page uses Stet's look, sortable, data_table, undo, uploads, icons, dialog, toasts, tabs, menus,
tooltips, shortcuts and combobox. It leaves out panes, since the side column wraps under the board on
a narrow screen and has no need to be resized. The meters and the chart are drawn by hand, since Stet
has no part for charts.

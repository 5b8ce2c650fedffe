# Supplier Conversion Board

A purchasing board that shows the true saving from switching hospital supplies. Cheaper gloves can
lose money if buying them forfeits a rebate on everything else, and this page shows when.

It runs in the browser, with no server, and keeps your board there. It's written in Stet, whose
pages are experimental. It has been tried only in Chromium.

## Using it

    stet run --watch    # serves it at http://127.0.0.1:8080
    stet release        # writes the site to site/dist

The first visit shows a made-up example. **File** starts an empty board, saves or opens one, and
downloads a statement of the total, line by line.

1. Add your products, or import them from a CSV file under **Products**. Include what you won't
   switch, since it counts toward thresholds.
2. Add your rebates under **Contracts**. Each has tiers, by spending or by share of a category.
3. Move cards through Staying, On trial, Approved and Switched, by dragging, by the keys or from a
   card's menu. While you hold a card over Switched, the total and the meters show what it would do.
4. Choose each switch's date on a chart of its saving, where a threshold shows as a cliff.

Beside the board are the thresholds that are lost, at risk, close or going next year, and the pairs
of switches that only pay together. The last 100 changes can be undone, until the page is reloaded or
another tab changes the board.

## The rules that it keeps

The proofs are about the code in site/src/rules, and about calls that return. That no sum overflows
rests on the limits below, and is only tested. So is all that the page draws.

**A reported saving includes rebate changes and switching costs, to the cent.**
- Proved: the year's total is its cost with no switches less its cost with them, where a cost is
  invoices plus switching costs less every contract's rebate. With nothing switched, it's zero.
- Proved: each unit is bought once, at its supplier's price, and a switch bears its whole cost.
- Proved: a rebate is the best rate among the tiers that are met, rounded to the nearest cent. None
  is paid unless a tier is met, and none is more than the spending that it's paid on.
- Only tested: counting a year's days, which purchases come under a contract, and whether they meet
  a tier. The claims share that code, so it's checked against hand-worked cases and a separate model.
- Only tested, against that model: the figures on the cards, the forecast, the three-year total and
  the statement's lines.

**A product can't be switched without its recorded clinical approval.**
- Proved: every approved or switched product has an approval for the replacement that's on its card
  now, and no switch is dated before its approval. An approved product is never refused a switch from
  that day on. A saved board is checked against the same rules as it's read.
- The page records who approved, as it's typed. It can't know that they really did.

**The same choices and dates give the same total, in whatever order the cards were moved.**
- Proved: a move sets one card's stage and date and changes no other card, reordering changes no
  card, and two boards with the same year, contracts and choices have the same total.

**Warnings and pairs.**
- Proved: in every pair that's shown, neither half's figure is a gain and their joint figure is.
- Only tested, against the model: that those figures are right, that no pair is missed, and that a
  tier that's lost or at risk gets its warning. Margins that are close have hand-worked cases.

The page tests use a small board whose figures were worked out by hand. They cover dragging, the
keys, mistakes in forms, files, two tabs at once, a phone's width and the largest board.

## What the brief left open

- All contracts share one contract year. Supplies are used evenly through it, and the whole units
  that fall on or after a switch's date go to the new supplier.
- The highest tier that's met is paid from the first dollar, and half a cent rounds up. Meeting a
  threshold exactly is enough. A share is of dollars, not units. Contracts with one supplier add up.
- Only cards under Switched count in the total, even if their dates are still to come. Another
  card's figure assumes its planned date, or today if that has passed.
- A card's figure is what its switch adds with the other cards as they are, so the cards needn't add
  up to the total. Pairs are judged on this year, and on their planned dates.
- Switching costs fall in the first year, whatever the date. Later years assume the same prices,
  quantities and contracts. Changing the contract year doesn't make a switch the new baseline.
- An approval can't be entered with a future date. Changing a product's name, or its replacement's
  supplier or item, withdraws the approval and puts the card back on trial.
- A tier is at risk if it's met now, and would be missed this year if any one or more of the cards on
  trial or approved were switched as planned. The rest may fall through, so none is counted on to
  make up for them.
- A threshold is close when less than 5% of the spending that meets it is spare.
- Names match whatever their case or spacing. Money is in US dollars, and a price is in whole cents,
  so enter gloves by the box. A board holds 500 products, of up to $1 billion a year each.

## The code

| In site/src | |
|-|-|
| rules/ | The types, the sums and their claims, with no page in them. Start at saving.stet and product.stet |
| session.stet, moves.stet, files.stet, popups.stet | The page's state, and what changes it |
| views/ | What's drawn, each with its styles and tests |

    stet prove --thorough && stet test --thorough --scripts

It uses Stet's look, sortable, data_table, undo, uploads, icons, dialog, toasts, tabs, menus,
tooltips, shortcuts and combobox. It leaves out panes, since the side column wraps under the board on
a narrow screen and has no need to be resized. The meters and the chart are drawn by hand, since Stet
has no part for charts.

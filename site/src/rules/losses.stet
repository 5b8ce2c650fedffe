// The tiers that a card, its date form and the best plan flag as lost.
import time { Date }
import ./choice { Choice }
import ./contract { Contract }
import ./drop { Drop, drop_between, rate_on }
import ./horizon { Horizon, When }
import ./outlook { Outlook, Switch, one_switch }
import ./product { Product }
import ./saving { Books }
import ./truth

part specs/losses

// A tier that a switch or a set of them loses, and the year in which it does.
pub data Loss { when: When, drop: Drop }

// What a card and its date dialog flag. A later year's loss is left out if an earlier one for that
// contract falls as low.
pub fn tiers_lost(horizon: Horizon, product: Product, on: Date) -> List<Loss> {
  spec without = truth.board_with(horizon.this_year.products, product.id, none)
  spec with_it = truth.board_with(horizon.this_year.products, product.id, on)
  claim if horizon.this_year.has(product) { are_real(result, horizon, without, with_it) }

  // A rate never falls before a flag says so, or further than one says.
  claim if horizon.this_year.has(product) {
    every when: When { cover_losses(result, horizon, when, without, with_it) }
  }

  claim has_no_repeats(result)

  var losses = List<Loss>()
  for years_done, when in When.all {
    invariant if horizon.this_year.has(product) { are_real(losses, horizon, without, with_it) }
    invariant if horizon.this_year.has(product) {
      every done: When {
        if done.offset < years_done { cover_losses(losses, horizon, done, without, with_it) }
      }
    }

    outlook = horizon.outlook(when)
    drops = drops_caused(outlook, outlook.switch(product, on))
    losses = with_losses(losses, drops, when)
  }

  losses
}

// The same flags, for going from the board as it stands to another.
pub fn tiers_lost_with(horizon: Horizon, board: [Choice]) -> List<Loss> {
  spec now = truth.board(horizon.this_year.products)
  claim are_losses(result, horizon, now, board)

  var losses = List<Loss>()
  for years_done, when in When.all {
    invariant are_real(losses, horizon, now, board)
    invariant every done: When {
      if done.offset < years_done { cover_losses(losses, horizon, done, now, board) }
    }

    outlook = horizon.outlook(when)
    losses = with_losses(losses, drops_with(outlook, board), when)
  }

  losses
}

// The contracts whose rates are lower with this switch than without it.
fn drops_caused(outlook: Outlook, switch: Switch) -> List<Drop> {
  spec year = outlook.year
  spec without = truth.board_with(outlook.products, switch.product.id, none)
  spec with_it = truth.board_with(outlook.products, switch.product.id, switch.on)
  claim if outlook.has_priced(switch) {
    every contract in outlook.contracts {
      if truth.rate(contract, with_it, year) < truth.rate(contract, without, year) {
        any drop in result { drop.is_between(contract, without, year, with_it, year) }
      }
    }
  }

  claim if outlook.has_priced(switch) {
    every drop in result { drop.is_between(drop.contract, without, year, with_it, year) }
  }

  (before, after) = (switch.without, switch.books_with())
  prove if outlook.has_priced(switch) { after.are_for(with_it, outlook.contracts, year) } by {
    one_switch(outlook, switch.product, switch.on, switch.change, before, after)
  }

  drops_between(outlook.contracts, before, after)
}

fn drops_with(outlook: Outlook, board: [Choice]) -> List<Drop> {
  spec year = outlook.year
  spec now = truth.board(outlook.products)
  claim every drop in result { drop.is_between(drop.contract, now, year, board, year) }
  claim every contract in outlook.contracts {
    if truth.rate(contract, board, year) < truth.rate(contract, now, year) {
      any drop in result { drop.is_between(contract, now, year, board, year) }
    }
  }

  drops_between(outlook.contracts, outlook.now, Books.of(board, outlook.contracts, outlook.year))
}

fn drops_between(contracts: [Contract], before: Books, after: Books) -> List<Drop> {
  require before.tallies.size >= contracts.size and after.tallies.size >= contracts.size
  claim every drop in result {
    any at, contract in contracts {
      drop.is_from(contract, before.tallies[at], after.tallies[at])
    }
  }

  claim every at, contract in contracts {
    (was, now) = (before.tallies[at], after.tallies[at])
    if rate_on(contract, now) < rate_on(contract, was) {
      any drop in result { drop.is_from(contract, was, now) }
    }
  }

  var drops = List<Drop>()
  for at, contract in contracts {
    if drop_between(contract, before.tallies[at], after.tallies[at]) is some(drop) {
      drops.push(drop)
    }
  }

  drops
}

// Adds a later year's drops, but for those that say nothing new.
fn with_losses(earlier: [Loss], drops: [Drop], when: When) -> List<Loss> {
  proved require has_no_repeats(earlier) and every it in earlier { it.when.offset < when.offset }
  claim has_no_repeats(result)
  claim every loss in earlier {
    any it in result { identical(it, loss) }
  }

  claim every loss in result {
    (any it in earlier { identical(it, loss) })
      or loss.when == when and any drop in drops { identical(drop, loss.drop) }
  }

  claim every drop in drops {
    any it in result {
      it.drop.contract == drop.contract and it.when.offset <= when.offset and it.drop.to <= drop.to
    }
  }

  earlier
    + drops
      .filter(
        drop => not earlier.any(it => it.drop.contract == drop.contract and it.drop.to <= drop.to)
      )
      .map(drop => Loss { when, drop })
}

// The tiers that a card, its date form and the best plan flag as lost.
import time { Date }
import ./choice { Choice }
import ./contract { Contract }
import ./drop { Drop, drop_between, rate_on }
import ./horizon { Horizon, When }
import ./outlook { Outlook, one_switch }
import ./product { Product }
import ./saving { Books }
import ./truth

part specs/losses

// A tier that a switch or a set of them loses, and the year in which it does.
pub data Loss { when: When, drop: Drop }

// One year's books, before some switches and after them.
data Shift { before: Books, after: Books }

// What a card and its date form flag.
pub fn tiers_lost(horizon: Horizon, product: Product, on: Date) -> List<Loss> {
  spec without = truth.board_with(horizon.this_year.products, product.id, none)
  spec with_it = truth.board_with(horizon.this_year.products, product.id, on)
  claim if horizon.this_year.has(product) { are_losses(result, horizon, without, with_it) }
  claim has_no_repeats(result)

  shifts = When.all.map(when => Shift.by_switch(horizon.outlook(when), product, on))
  losses_in(horizon, shifts, proof_only(without), proof_only(with_it))
}

// What the best plan flags, for going from the board as it stands to another.
pub fn tiers_lost_with(horizon: Horizon, board: [Choice]) -> List<Loss> {
  spec now = truth.board(horizon.this_year.products)
  claim are_losses(result, horizon, now, board)

  shifts = When.all.map(when => Shift.to(horizon.outlook(when), board))
  losses_in(horizon, shifts, proof_only(now), proof_only(board))
}

// Every card asks for this, so it doesn't add up the whole board again.
fn Shift.by_switch(outlook: Outlook, product: Product, on: Date) -> Shift {
  spec without = truth.board_with(outlook.products, product.id, none)
  spec with_it = truth.board_with(outlook.products, product.id, on)
  claim if outlook.has(product) { result.is_between(without, with_it, outlook) }

  switch = outlook.switch(product, on)
  after = switch.books_with()
  prove if outlook.has(product) { after.are_for(with_it, outlook.contracts, outlook.year) } by {
    one_switch(outlook, product, on, switch.change, switch.without, after)
  }

  Shift { before: switch.without, after }
}

fn Shift.to(outlook: Outlook, board: [Choice]) -> Shift {
  claim result.is_between(truth.board(outlook.products), board, outlook)

  Shift { before: outlook.now, after: Books.of(board, outlook.contracts, outlook.year) }
}

// `shifts` has one for each year. A later year's loss is left out if an earlier one for that
// contract falls as low.
fn losses_in(
  horizon: Horizon,
  shifts: [Shift],
  _from: ProofOnly<[Choice]>,
  _to: ProofOnly<[Choice]>,
) -> List<Loss> {
  proved require shifts.size == When.all.size
  spec are_true = every when: When {
    shifts[when.offset].is_between(_from, _to, horizon.outlook(when))
  }

  claim if are_true { are_losses(result, horizon, _from, _to) }
  claim has_no_repeats(result)

  var losses = List<Loss>()
  for years_done, when in When.all {
    invariant if are_true { are_real(losses, horizon, _from, _to) }
    invariant if are_true {
      every done: When {
        if done.offset < years_done { cover_losses(losses, horizon, done, _from, _to) }
      }
    }

    shift = shifts[years_done]
    drops = drops_between(horizon.this_year.contracts, shift.before, shift.after)
    losses = with_losses(losses, drops, when)
  }

  losses
}

fn drops_between(contracts: [Contract], before: Books, after: Books) -> List<Drop> {
  require before.tallies.size >= contracts.size and after.tallies.size >= contracts.size
  claim every drop in result {
    any at, contract in contracts {
      drop.is_from(contract, before.tallies[at], after.tallies[at])
    }
  }

  claim every at, contract in contracts {
    (was, now) = (before.tallies[at], after.tallies[at])
    if rate_on(contract, now) < rate_on(contract, was) {
      any drop in result { drop.is_from(contract, was, now) }
    }
  }

  var drops = List<Drop>()
  for at, contract in contracts {
    if drop_between(contract, before.tallies[at], after.tallies[at]) is some(drop) {
      drops.push(drop)
    }
  }

  drops
}

// Adds a later year's drops, but for those that say nothing new.
fn with_losses(earlier: [Loss], drops: [Drop], when: When) -> List<Loss> {
  proved require has_no_repeats(earlier) and every it in earlier { it.when.offset < when.offset }
  claim has_no_repeats(result)
  claim every loss in earlier {
    any it in result { identical(it, loss) }
  }

  claim every loss in result {
    (any it in earlier { identical(it, loss) })
      or loss.when == when and any drop in drops { identical(drop, loss.drop) }
  }

  claim every drop in drops {
    any it in result {
      it.drop.contract == drop.contract and it.when.offset <= when.offset and it.drop.to <= drop.to
    }
  }

  earlier
    + drops
      .filter(
        drop => not earlier.any(it => it.drop.contract == drop.contract and it.drop.to <= drop.to)
      )
      .map(drop => Loss { when, drop })
}

// A Proposal is what the page calls a plan: the best set of switches, with the figures that the
// board would show if they were made.
import time { Date }
import ./board { Board, Problem }
import ./brief { Brief, Goal }
import ./choice { Choice }
import ./horizon { Horizon, three_year_saving, three_years_from, three_years_with }
import ./losses { Loss, are_losses, tiers_lost_with }
import ./money { Cents }
import ./product { Product, Refusal }
import ./saving { Saving, net_is_true_over }
import ./search {
  Candidate, are_considered, best_set, have_true_effects, is_best, is_exact, never_worse,
  picked_ids,
}
import ./truth
import ./year { Year }

pub type Proposal {
  // The board, the choices and the day that it's for.
  pub readonly board: Board,
  pub readonly brief: Brief,
  today: Date,
  // Every card that's considered, by name.
  pub readonly cards: List<Candidate>,
  pub readonly is_exact: Bool,
  // These are the whole board's totals, and the gain is the goal's.
  pub readonly this_year: Saving,
  pub readonly three_years: Saving,
  pub readonly gain: Cents,
  pub readonly losses: List<Loss>,
}
  claim are_considered(@cards, @board, @brief, @today)
  claim are_totals(
    @this_year,
    @three_years,
    truth.board_with_all(@board.products, picked_ids(@cards), @today),
    @board,
  )

spec fn are_totals(this_year: Saving, three_years: Saving, then: [Choice], board: Board) -> Bool {
  years = three_years_from(board.first_day)
  this_year.is_between(truth.unswitched(then), then, board.contracts, Year(board.first_day))
    and three_years.is_over(truth.unswitched(then), then, board.contracts, years)
}

// It's none if more cards are included than there's room for.
pub fn Proposal.of(board: Board, brief: Brief, today: Date) -> Proposal? {
  spec years = brief.goal.years(board.first_day)
  spec open = board.products.count(it => brief.may_pick(it) and not brief.must_pick(it))
  claim (result is none)
    == not brief.is_within_limit(board.products.count(it => brief.must_pick(it)))
  claim if result is some(it) {
    identical(it.board, board)
      and identical(it.brief, brief)
      and it.today == today
      and it.is_exact == (open <= 16)
      and is_best(picked_ids(it.cards), board, brief, years, today)
      and have_true_effects(it.cards, board, years, today)
  }

  // The gain and the flags compare the board as it stands with the one that the plan would leave.
  claim if result is some(it) {
    (now, then) = (
      truth.board(board.products),
      truth.board_with_all(board.products, picked_ids(it.cards), today),
    )
    it.gain
        == truth.cost_over(now, board.contracts, years)
          - truth.cost_over(then, board.contracts, years)
      and are_losses(it.losses, Horizon.of(board), now, then)
  }

  // Unless she includes a card, following the plan never leaves her worse off.
  claim if result is some(it) and not board.products.any(product => brief.must_pick(product)) {
    it.gain >= 0
  }

  cards = try best_set(board, brief, today)
  ids = ids_in(cards)
  choices = board.products.map(product => product.choice_if(ids.has(product.id), today))
  prove identical(choices, truth.board_with_all(board.products, picked_ids(cards), today))
  prove identical(truth.unswitched(choices), truth.unswitched(truth.board(board.products)))
  this_year = Saving.of(choices, board.contracts, board.year())
  three_years = three_years_with(board, choices)
  gain = gain_for(brief.goal, this_year, three_years, proof_only(choices), board)
  proof never_worse(ids, board, brief, years, today)
  Proposal {
    board,
    brief,
    today,
    cards,
    is_exact: is_exact(board.products, brief),
    this_year,
    three_years,
    gain,
    losses: tiers_lost_with(Horizon.of(board), choices),
  }
}

fn ids_in(cards: [Candidate]) -> List<Int> {
  claim result == picked_ids(cards)

  cards.filter(card => card.is_picked).map(card => card.product.id)
}

fn gain_for(
  goal: Goal,
  this_year: Saving,
  three_years: Saving,
  _then: ProofOnly<[Choice]>,
  board: Board,
) -> Cents {
  spec now = truth.board(board.products)
  spec years = goal.years(board.first_day)
  proved require are_totals(this_year, three_years, _then, board)
  proved require identical(truth.unswitched(_then), truth.unswitched(now))
  claim result
    == truth.cost_over(now, board.contracts, years) - truth.cost_over(_then, board.contracts, years)

  (with_proposal, as_it_stands) = match goal {
    :three_years => (three_years, three_year_saving(board))
    :this_year => (this_year, board.saving())
  }

  proof {
    net_is_true_over(with_proposal, truth.unswitched(now), _then, board.contracts, years)
    net_is_true_over(as_it_stands, truth.unswitched(now), now, board.contracts, years)
  }

  with_proposal.net() - as_it_stands.net()
}

pub fn Proposal.picked(self) -> List<Candidate> { @cards.filter(card => card.is_picked) }

pub fn Proposal.is_approved(self) -> Bool {
  @cards.all(card => not card.is_picked or card.product.approval is not none)
}

// The cards whose trials have yet to start.
pub fn Proposal.untried(self) -> List<Candidate> {
  @picked().filter(card => is_untried(card.product))
}

fn is_untried(product: Product) -> Bool { product.stage == :staying and product.approval is none }

// It's all or nothing, since half a plan can lose money. So can a plan for another board, and
// another tab may just have changed this one.
pub fn Proposal.make_switches(self, edit board: Board) {
  spec ids = picked_ids(@cards)
  claim succeeds
    == (old board == @board and every product in @board.products {
      if ids.has(product.id) { product.approval is not none }
    })

  claim if fails { identical(board, old board) }
  claim if succeeds { are_switched(board, @board, ids, @today) }

  // The board then shows the totals that were promised, to the cent.
  claim if succeeds and board.saving() returns total { total == @this_year }
  claim if succeeds and three_year_saving(board) returns total { total == @three_years }

  if board != @board { fail Problem.proposal_outdated }
  if not @is_approved() { fail Refusal.not_approved }
  switch_all(edit board, ids_in(@cards), @today)
}

fn switch_all(edit board: Board, ids: [Int], today: Date) {
  spec was = old board
  proved require every it in board.products {
    if ids.has(it.id) { it.approval is not none }
  }

  claim never fails
  claim are_switched(board, was, ids, today)
  claim identical(truth.board(board.products), truth.board_with_all(was.products, ids, today))

  for at in 0..board.products.size {
    invariant every index, product in was.products {
      if index < at and ids.has(product.id) {
        board.products[index].is_moved(product, :switched, truth.expected_day(product, today))
      } else {
        identical(board.products[index], product)
      }
    }

    (id, on) = (board.products[at].id, board.products[at].expected_on(today))
    if ids.has(id) { board.move(id, :switched, on) }
  }
}

// Those cards are switched, each on the day that's expected, and nothing else is different.
spec fn are_switched(board: Board, was: Board, ids: [Int], today: Date) -> Bool {
  board.has_terms_of(was)
    and board.products.size == was.products.size
    and every at, product in was.products {
      if ids.has(product.id) {
        board.products[at].is_moved(product, :switched, truth.expected_day(product, today))
      } else {
        identical(board.products[at], product)
      }
    }
}

pub fn Proposal.start_trials(self, edit board: Board) {
  claim succeeds == (old board == @board)
  claim if fails { identical(board, old board) }
  claim if succeeds { are_on_trial(board, @board, picked_ids(@cards)) }

  if board != @board { fail Problem.proposal_outdated }
  try_all(edit board, ids_in(@cards))
}

fn try_all(edit board: Board, ids: [Int]) {
  spec was = old board
  proved require every it in board.products {
    if ids.has(it.id) { it.details.offer is not none }
  }

  claim never fails
  claim are_on_trial(board, was, ids)

  for at in 0..board.products.size {
    invariant every index, it in was.products {
      if index < at and ids.has(it.id) and is_untried(it) {
        board.products[index].is_moved(it, :on_trial, it.switch_on)
      } else {
        identical(board.products[index], it)
      }
    }

    product = copy board.products[at]
    if ids.has(product.id) and is_untried(product) {
      board.move(product.id, :on_trial, product.switch_on)
    }
  }
}

// Those of the cards that were staying with no approval are on trial, and nothing else has changed.
spec fn are_on_trial(board: Board, was: Board, ids: [Int]) -> Bool {
  board.has_terms_of(was)
    and board.products.size == was.products.size
    and every at, product in was.products {
      if ids.has(product.id) and product.stage == :staying and product.approval is none {
        board.products[at].is_moved(product, :on_trial, product.switch_on)
      } else {
        identical(board.products[at], product)
      }
    }
}

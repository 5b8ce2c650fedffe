// The best plan, with the figures that the board would show if it were carried out.
import time { Date }
import ./brief { Brief, Goal }
import ./choice { Choice }
import ./horizon { Horizon, three_year_saving, three_years_from, three_years_with }
import ./losses { Loss, are_losses, tiers_lost_with }
import ./money { Cents }
import ./plan { Plan, Problem }
import ./product { Product, Refusal }
import ./saving { Saving, net_is_true_over }
import ./search {
  Candidate, are_considered, best_set, have_true_effects, is_best, is_exact, never_worse,
  picked_ids,
}
import ./truth
import ./year { Year }

pub type Proposal {
  // The board, the choices and the day that it's for.
  pub readonly plan: Plan,
  pub readonly brief: Brief,
  today: Date,
  // Every card that's considered, by name.
  pub readonly cards: List<Candidate>,
  pub readonly is_exact: Bool,
  // These are the whole board's totals, and the gain is the goal's.
  pub readonly this_year: Saving,
  pub readonly three_years: Saving,
  pub readonly gain: Cents,
  pub readonly losses: List<Loss>,
}
  claim are_considered(@cards, @plan, @brief, @today)
  claim are_totals(
    @this_year,
    @three_years,
    truth.board_with_all(@plan.products, picked_ids(@cards), @today),
    @plan,
  )

spec fn are_totals(this_year: Saving, three_years: Saving, board: [Choice], plan: Plan) -> Bool {
  years = three_years_from(plan.first_day)
  this_year.is_between(truth.unswitched(board), board, plan.contracts, Year(plan.first_day))
    and three_years.is_over(truth.unswitched(board), board, plan.contracts, years)
}

// It's none if more cards are included than there's room for.
pub fn Proposal.of(plan: Plan, brief: Brief, today: Date) -> Proposal? {
  spec years = brief.goal.years(plan.first_day)
  spec open = plan.products.count(it => brief.may_pick(it) and not brief.must_pick(it))
  claim (result is none)
    == not brief.is_within_limit(plan.products.count(it => brief.must_pick(it)))
  claim if result is some(it) {
    identical(it.plan, plan)
      and identical(it.brief, brief)
      and it.today == today
      and it.is_exact == (open <= 16)
      and is_best(picked_ids(it.cards), plan, brief, years, today)
      and have_true_effects(it.cards, plan, years, today)
  }

  // The gain and the flags compare the board as it stands with the one that the plan would leave.
  claim if result is some(it) {
    (now, then) =
      (truth.board(plan.products), truth.board_with_all(plan.products, picked_ids(it.cards), today))
    it.gain
        == truth.cost_over(now, plan.contracts, years)
          - truth.cost_over(then, plan.contracts, years)
      and are_losses(it.losses, Horizon.of(plan), now, then)
  }

  // Unless she includes a card, following the plan never leaves her worse off.
  claim if result is some(it) and not plan.products.any(product => brief.must_pick(product)) {
    it.gain >= 0
  }

  cards = try best_set(plan, brief, today)
  ids = ids_in(cards)
  choices = plan.products.map(product => product.choice_if(ids.has(product.id), today))
  prove identical(choices, truth.board_with_all(plan.products, picked_ids(cards), today))
  prove identical(truth.unswitched(choices), truth.unswitched(truth.board(plan.products)))
  this_year = Saving.of(choices, plan.contracts, plan.year())
  three_years = three_years_with(plan, choices)
  gain = gain_for(brief.goal, this_year, three_years, proof_only(choices), plan)
  proof never_worse(ids, plan, brief, years, today)
  Proposal {
    plan,
    brief,
    today,
    cards,
    is_exact: is_exact(plan.products, brief),
    this_year,
    three_years,
    gain,
    losses: tiers_lost_with(Horizon.of(plan), choices),
  }
}

fn ids_in(cards: [Candidate]) -> List<Int> {
  claim result == picked_ids(cards)

  cards.filter(card => card.is_picked).map(card => card.product.id)
}

fn gain_for(
  goal: Goal,
  this_year: Saving,
  three_years: Saving,
  _board: ProofOnly<[Choice]>,
  plan: Plan,
) -> Cents {
  spec now = truth.board(plan.products)
  spec years = goal.years(plan.first_day)
  proved require are_totals(this_year, three_years, _board, plan)
  proved require identical(truth.unswitched(_board), truth.unswitched(now))
  claim result
    == truth.cost_over(now, plan.contracts, years) - truth.cost_over(_board, plan.contracts, years)

  (with_plan, as_it_stands) = match goal {
    :three_years => (three_years, three_year_saving(plan))
    :this_year => (this_year, plan.saving())
  }

  proof {
    net_is_true_over(with_plan, truth.unswitched(now), _board, plan.contracts, years)
    net_is_true_over(as_it_stands, truth.unswitched(now), now, plan.contracts, years)
  }

  with_plan.net() - as_it_stands.net()
}

pub fn Proposal.picked(self) -> List<Candidate> { @cards.filter(card => card.is_picked) }

pub fn Proposal.is_approved(self) -> Bool {
  @cards.all(card => not card.is_picked or card.product.approval is not none)
}

// The cards whose trials have yet to start.
pub fn Proposal.untried(self) -> List<Candidate> {
  @picked().filter(card => is_untried(card.product))
}

fn is_untried(product: Product) -> Bool { product.stage == :staying and product.approval is none }

// It's all or nothing, since half a plan can lose money. So can a plan for another board, and
// another tab may just have changed this one.
pub fn Proposal.make_switches(self, edit plan: Plan) {
  spec ids = picked_ids(@cards)
  claim succeeds
    == (old plan == @plan and every product in @plan.products {
      if ids.has(product.id) { product.approval is not none }
    })

  claim if fails { identical(plan, old plan) }
  claim if succeeds { are_switched(plan, @plan, ids, @today) }

  // The board then shows the totals that were promised, to the cent.
  claim if succeeds and plan.saving() returns total { total == @this_year }
  claim if succeeds and three_year_saving(plan) returns total { total == @three_years }

  if plan != @plan { fail Problem.plan_outdated }
  if not @is_approved() { fail Refusal.not_approved }
  switch_all(edit plan, ids_in(@cards), @today)
}

fn switch_all(edit plan: Plan, ids: [Int], today: Date) {
  spec was = old plan
  proved require every it in plan.products {
    if ids.has(it.id) { it.approval is not none }
  }

  claim never fails
  claim are_switched(plan, was, ids, today)
  claim identical(truth.board(plan.products), truth.board_with_all(was.products, ids, today))

  for at in 0..plan.products.size {
    invariant every index, product in was.products {
      if index < at and ids.has(product.id) {
        plan.products[index].is_moved(product, :switched, truth.expected_day(product, today))
      } else {
        identical(plan.products[index], product)
      }
    }

    (id, on) = (plan.products[at].id, plan.products[at].expected_on(today))
    if ids.has(id) { plan.move(id, :switched, on) }
  }
}

// Those cards are switched, each on the day that's expected, and nothing else is different.
spec fn are_switched(plan: Plan, was: Plan, ids: [Int], today: Date) -> Bool {
  plan.has_terms_of(was)
    and plan.products.size == was.products.size
    and every at, product in was.products {
      if ids.has(product.id) {
        plan.products[at].is_moved(product, :switched, truth.expected_day(product, today))
      } else {
        identical(plan.products[at], product)
      }
    }
}

pub fn Proposal.start_trials(self, edit plan: Plan) {
  claim succeeds == (old plan == @plan)
  claim if fails { identical(plan, old plan) }
  claim if succeeds { are_on_trial(plan, @plan, picked_ids(@cards)) }

  if plan != @plan { fail Problem.plan_outdated }
  try_all(edit plan, ids_in(@cards))
}

fn try_all(edit plan: Plan, ids: [Int]) {
  spec was = old plan
  proved require every it in plan.products {
    if ids.has(it.id) { it.details.offer is not none }
  }

  claim never fails
  claim are_on_trial(plan, was, ids)

  for at in 0..plan.products.size {
    invariant every index, it in was.products {
      if index < at and ids.has(it.id) and is_untried(it) {
        plan.products[index].is_moved(it, :on_trial, it.switch_on)
      } else {
        identical(plan.products[index], it)
      }
    }

    product = copy plan.products[at]
    if ids.has(product.id) and is_untried(product) {
      plan.move(product.id, :on_trial, product.switch_on)
    }
  }
}

// Those of the cards that were staying with no approval are on trial, and nothing else has changed.
spec fn are_on_trial(plan: Plan, was: Plan, ids: [Int]) -> Bool {
  plan.has_terms_of(was)
    and plan.products.size == was.products.size
    and every at, product in was.products {
      if ids.has(product.id) and product.stage == :staying and product.approval is none {
        plan.products[at].is_moved(product, :on_trial, product.switch_on)
      } else {
        identical(plan.products[at], product)
      }
    }
}

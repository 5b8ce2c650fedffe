// The best plan, with the figures that the board would show if it were carried out.
import time { Date }
import ./brief { Brief }
import ./horizon { Horizon }
import ./money { Cents }
import ./outlook { three_year_saving, three_years_with }
import ./plan { Plan, Problem }
import ./product { Refusal }
import ./saving { Saving }
import ./search { Candidate, best_set, is_exact }
import ./warnings { Loss, tiers_lost_with }

pub type Proposal {
  // The board and the choices that it's for.
  pub readonly plan: Plan,
  pub readonly brief: Brief,
  // Every card that's considered, by name.
  pub readonly cards: List<Candidate>,
  pub readonly is_exact: Bool,
  // These are the whole board's totals, and the gain is the goal's.
  pub readonly this_year: Saving,
  pub readonly three_years: Saving,
  pub readonly gain: Cents,
  pub readonly losses: List<Loss>,
}

// It's none if more cards are included than there's room for.
pub fn Proposal.of(plan: Plan, brief: Brief, today: Date) -> Proposal? {
  cards = try best_set(plan, brief, today)
  ids = cards.filter(card => card.is_picked).map(card => card.product.id)
  choices = plan.products.map(product => product.choice_if(ids.has(product.id), today))
  this_year = Saving.of(choices, plan.contracts, plan.year())
  three_years = three_years_with(plan, choices)
  gain = match brief.goal {
    :three_years => three_years.net() - three_year_saving(plan).net()
    :this_year => this_year.net() - plan.saving().net()
  }

  Proposal {
    plan,
    brief,
    cards,
    is_exact: is_exact(plan.products, brief),
    this_year,
    three_years,
    gain,
    losses: tiers_lost_with(Horizon.of(plan), choices),
  }
}

pub fn Proposal.picked(self) -> List<Candidate> { @cards.filter(card => card.is_picked) }

pub fn Proposal.is_approved(self) -> Bool {
  @cards.all(card => not card.is_picked or card.product.approval is not none)
}

// The cards whose trials have yet to start.
pub fn Proposal.untried(self) -> List<Candidate> {
  @cards.filter(card => {
    card.is_picked and card.product.stage == :staying and card.product.approval is none
  })
}

// It's all or nothing, since half a plan can lose money. So can a plan for another board, and
// another tab may just have changed this one.
pub fn Proposal.make_switches(self, edit plan: Plan) {
  if plan != @plan { fail Problem.plan_outdated }
  if not @is_approved() { fail Refusal.not_approved }
  for card in @picked() { plan.move(card.product.id, :switched, card.on) }
}

pub fn Proposal.start_trials(self, edit plan: Plan) {
  if plan != @plan { fail Problem.plan_outdated }
  for card in @untried() {
    plan.move(card.product.id, :on_trial, card.product.switch_on)
  }
}

// The best plan, with the figures that the board would show if it were carried out.
import time { Date }
import ./brief { Brief }
import ./horizon { Horizon }
import ./money { Cents }
import ./outlook { three_year_saving, three_years_with }
import ./plan { Plan }
import ./saving { Saving }
import ./search { Candidate, best_set, is_exact }
import ./warnings { Loss, tiers_lost_with }

pub type Proposal {
  pub readonly brief: Brief,
  // Every card that's considered, by name.
  pub readonly cards: List<Candidate>,
  pub readonly is_exact: Bool,
  // These are the whole board's totals, and the gain is the goal's.
  pub readonly this_year: Saving,
  pub readonly three_years: Saving,
  pub readonly gain: Cents,
  pub readonly losses: List<Loss>,
}

// It's none if more cards are included than there's room for.
pub fn Proposal.of(plan: Plan, brief: Brief, today: Date) -> Proposal? {
  cards = try best_set(plan, brief, today)
  ids = cards.filter(card => card.is_picked).map(card => card.product.id)
  choices = plan.products.map(product => product.choice_if(ids.has(product.id), today))
  this_year = Saving.of(choices, plan.contracts, plan.year())
  three_years = three_years_with(plan, choices)
  gain = match brief.goal {
    :three_years => three_years.net() - three_year_saving(plan).net()
    :this_year => this_year.net() - plan.saving().net()
  }

  Proposal {
    brief,
    cards,
    is_exact: is_exact(plan.products, brief),
    this_year,
    three_years,
    gain,
    losses: tiers_lost_with(Horizon.of(plan), choices),
  }
}

pub fn Proposal.picked(self) -> List<Candidate> { @cards.filter(card => card.is_picked) }

// The three years that the totals count, and that the warnings cover.
import ./outlook { Outlook }
import ./plan { Plan }
import ./year { Year }

pub table When    | offset: u8 {
  this_year       | 0
  next_year       | 1
  year_after_next | 2
}

// One plan's outlook for each of those years.
pub type Horizon {
  pub readonly this_year: Outlook,
  pub readonly next_year: Outlook,
  pub readonly year_after_next: Outlook,
}
  claim @next_year.has_plan_of(@this_year) and @year_after_next.has_plan_of(@this_year)

pub fn Horizon.of(plan: Plan) -> Horizon {
  claim identical(result.this_year.products, plan.products)
  claim identical(result.this_year.contracts, plan.contracts)
  claim result.outlook(:this_year).year == Year(plan.first_day)
  claim result.outlook(:next_year).year == Year(plan.first_day, offset: 1)
  claim result.outlook(:year_after_next).year == Year(plan.first_day, offset: 2)

  Horizon {
    this_year: Outlook.of(plan),
    next_year: Outlook.of(plan, offset: 1),
    year_after_next: Outlook.of(plan, offset: 2),
  }
}

pub fn Horizon.outlook(self, when: When) -> read Outlook {
  match when {
    :this_year => @this_year
    :next_year => @next_year
    :year_after_next => @year_after_next
  }
}

import time { Date }
import ./details { Details }
import ./line { Line, Purchase }
import ./year { Year }

// All that a product contributes to the total: what it is, and whether and when it's switched. It
// has nothing about where its card is, or how it got there.
pub data Choice { details: Details, switched_on: Date? }

pub fn Choice.undone(self) -> Choice { Choice { details: @details, switched_on: none } }

pub fn Choice.line(self, year: Year) -> Line {
  spec details = @details
  claim identical(result.category, details.category)
  claim identical(result.kept.supplier, details.supplier)
  claim result.is_for(self, year)

  // Every unit is bought once, at the price of whoever supplies it. A switch bears its whole cost,
  // whatever its date.
  claim if @switched_on is some(day) and details.offer is some(offer) {
    moved = year.units_from(day, details.quantity)
    result.kept.amount == (details.quantity - moved) * details.price.units
      and result.moved.amount == moved * offer.price.units
      and identical(result.moved.supplier, offer.supplier)
      and result.switching_cost == offer.switching_cost.units
  } else {
    result.kept.amount == details.quantity * details.price.units
      and result.moved.amount == 0
      and result.switching_cost == 0
  }

  var line = Line {
    category: @details.category,
    kept: Purchase { supplier: @details.supplier, amount: @details.yearly_spend() },
    moved: Purchase { supplier: @details.supplier, amount: 0 },
    switching_cost: 0,
  }

  if @switched_on is some(day) and @details.offer is some(offer) {
    units = year.units_from(day, @details.quantity)
    line.kept.amount -= units * @details.price.units
    line.moved = Purchase { supplier: offer.supplier, amount: units * offer.price.units }
    line.switching_cost = offer.switching_cost.units
  }

  line
}

import ./choice { Choice }
import ./money { Cents }
import ./name { Name }
import ./truth
import ./year { Year }

pub data Purchase { supplier: Name, amount: Cents }

// What one product costs in one year. Part of it may be bought as before, and part from the
// supplier that it's switched to.
pub data Line { category: Name, kept: Purchase, moved: Purchase, switching_cost: Cents }

pub spec fn Line.is_for(self, choice: Choice, year: Year) -> Bool {
  @category.key == choice.details.category.key
    and @kept.supplier.key == choice.details.supplier.key
    and @kept.amount == truth.paid_as_before(choice, year)
    and @moved.amount == truth.paid_for_replacement(choice, year)
    and (@moved.amount == 0
      or choice.details.offer is some(offer) and @moved.supplier.key == offer.supplier.key)
    and @switching_cost == truth.switching_cost(choice)
}

pub fn Line.spend(self) -> Cents { @kept.amount + @moved.amount }

pub fn Line.spend_with(self, supplier: Name) -> Cents {
  @kept.paid_to(supplier) + @moved.paid_to(supplier)
}

pub spec fn Line.exact_spend_with(self, supplier: Name) -> Int {
  @kept.paid_to(supplier) + @moved.paid_to(supplier)
}

fn Purchase.paid_to(self, supplier: Name) -> Cents {
  if @supplier.matches(supplier) { @amount } else { 0 }
}

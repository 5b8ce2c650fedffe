import ./money { Cents }
import ./name { Name }

pub data Purchase { supplier: Name, amount: Cents }

// What one product costs in one year. Part of it may be bought as before, and part from the
// supplier that it's switched to.
pub data Line { category: Name, kept: Purchase, moved: Purchase, switching_cost: Cents }

pub fn Line.spend(self) -> Cents { @kept.amount + @moved.amount }

pub fn Line.spend_with(self, supplier: Name) -> Cents {
  @kept.paid_to(supplier) + @moved.paid_to(supplier)
}

fn Purchase.paid_to(self, supplier: Name) -> Cents {
  if @supplier.matches(supplier) { @amount } else { 0 }
}

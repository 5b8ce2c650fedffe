// What's known about a product before any choice is made: how it's bought now, and what's offered
// in its place.
import json { Json }
import ./money { Amount, Cents, share_of }
import ./name { Name, as_seen }

// With the board's limit on products, this keeps every sum well within an Int.
pub const max_yearly_spend: Cents = 1_000_000_000_00

pub type Quantity = Int where 0 <= it <= 1_000_000_000, "must be from 0 to 1,000,000,000"

// The price is for the same unit as the product's own.
pub data Offer { supplier: Name, item: Name, price: Amount, switching_cost: Amount }

// A product that has no offer can't be switched, but still counts toward thresholds.
pub data Details {
  name: Name,
  category: Name,
  quantity: Quantity,
  unit: Text,
  supplier: Name,
  price: Amount,
  offer: Offer?,
}
  where is_within_limit(quantity, price) and is_within_limit(quantity, offer?.price else 0),
    "can't cost over $1,000,000,000 a year"

pub fn is_within_limit(quantity: Quantity, price: Amount) -> Bool {
  quantity == 0 or price.units <= max_yearly_spend / quantity
}

pub fn Details.yearly_spend(self) -> Cents { @quantity * @price.units }

// Nothing differs but the name, the quantity and the switching cost.
spec fn Details.is_part_of(self, whole: Details) -> Bool {
  @category == whole.category
    and @unit == whole.unit
    and @supplier == whole.supplier
    and @price == whole.price
    and @offer?.supplier == whole.offer?.supplier
    and @offer?.item == whole.offer?.item
    and @offer?.price == whole.offer?.price
}

spec fn Details.cost_to_switch(self) -> Int { @offer?.switching_cost.units else 0 }

// No unit and no cent is lost or made up. The new card's cost is the nearest cent to its exact
// share, or the higher of two that are as near.
pub spec fn Details.is_split_into(self, kept: Details, added: Details) -> Bool {
  error = added.cost_to_switch() * @quantity - @cost_to_switch() * added.quantity
  kept.quantity + added.quantity == @quantity
    and kept.cost_to_switch() + added.cost_to_switch() == @cost_to_switch()
    and -@quantity < 2 * error <= @quantity
    and kept.name == @name
    and kept.is_part_of(self)
    and added.is_part_of(self)
}

// Returns what the old card keeps, and then what the new one gets.
pub fn Details.split(self, name: Name, quantity: Quantity) -> (Details, Details) {
  proved require quantity < @quantity
  claim @is_split_into(result.0, result.1)

  cost: Amount = @offer?.switching_cost else 0
  share = share_of(cost, quantity, @quantity)
  (@portion(@name, @quantity - quantity, cost - share), @portion(name, quantity, share))
}

fn Details.portion(self, name: Name, quantity: Quantity, switching_cost: Amount) -> Details {
  Details { ..self, name, quantity, offer: @offer.map(offer => Offer { ..offer, switching_cost }) }
}

// What clinicians approve is one item, from one supplier, in place of one product.
pub data Substitution { product: Text, supplier: Text, item: Text }

pub Substitution is Json {
  version = 2

  fn upgrade(take old: SubstitutionV1) -> Substitution {
    Substitution {
      product: as_seen(old.product),
      supplier: as_seen(old.supplier),
      item: as_seen(old.item),
    }
  }
}

// These keys may have odd spaces or invisible marks, and so not match those on their card.
data SubstitutionV1 { product: Text, supplier: Text, item: Text }
pub SubstitutionV1 is Json

pub fn Details.substitution(self) -> Substitution? {
  claim (result is none) == (@offer is none)
  claim if result is some(it) and @offer is some(offer) {
    it.product == @name.key and it.supplier == offer.supplier.key and it.item == offer.item.key
  }

  offer = try @offer
  Substitution { product: @name.key, supplier: offer.supplier.key, item: offer.item.key }
}

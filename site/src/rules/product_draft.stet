// A product as it's being entered, when any of its parts may be missing.
import ./details { Details, Offer, Quantity, is_within_limit }
import ./mistake { Mistake }
import ./money { Amount }
import ./name { Name }

pub data OfferDraft {
  supplier: Text = "",
  item: Text = "",
  price: Amount? = none,
  switching_cost: Amount? = none,
}

pub data ProductDraft {
  name: Text = "",
  category: Text = "",
  quantity: Quantity? = none,
  unit: Text = "",
  supplier: Text = "",
  price: Amount? = none,
  offer: OfferDraft? = OfferDraft {},
}

pub fn ProductDraft.of(details: Details) -> ProductDraft {
  ProductDraft {
    name: details.name.text,
    category: details.category.text,
    quantity: details.quantity,
    unit: details.unit,
    supplier: details.supplier.text,
    price: details.price,
    offer: details.offer.map(offer => OfferDraft {
      supplier: offer.supplier.text,
      item: offer.item.text,
      price: offer.price,
      switching_cost: offer.switching_cost,
    }),
  }
}

pub fn ProductDraft.finish(self) -> Details {
  name = Name.of(@name) else fail Mistake("Give the product a name.")
  category = Name.of(@category) else fail Mistake("Give the product a category.")
  quantity = @quantity else fail Mistake("Give the yearly quantity.")
  supplier = Name.of(@supplier) else fail Mistake("Name the current supplier.")
  price = @price else fail Mistake("Give the current price.")
  offer: Offer? = if @offer is some(draft) { draft.finish() } else { none }
  if not is_within_limit(quantity, price) or not is_within_limit(quantity, offer?.price else 0) {
    fail Mistake("That comes to over $1,000,000,000 a year. Check the quantity and the prices.")
  }

  Details { name, category, quantity, unit: @unit.trim(), supplier, price, offer }
}

// A blank switching cost isn't taken for zero, since forgetting it would flatter the saving.
fn OfferDraft.finish(self) -> Offer {
  Offer {
    supplier: Name.of(@supplier) else fail Mistake("Name the new supplier."),
    item: Name.of(@item) else fail Mistake("Name the replacement item."),
    price: @price else fail Mistake("Give the new price."),
    switching_cost: @switching_cost else fail Mistake("Give the switching cost, even if it's 0."),
  }
}

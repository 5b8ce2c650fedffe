import ./helpers { approval_of, day, supply, switched }
import ./name { named }

fn gloves() -> Details { supply("Gloves", 100, 10, 8) }

test "a product is switched only from the day of its approval" {
  var product = Product(1, gloves(), day("2027-01-01"))
  product.move(:on_trial, day("2027-01-01"))
  expect product.move(:approved, day("2027-03-01")) fails :not_approved
  expect product.move(:switched, day("2027-03-01")) fails :not_approved

  product.approve(approval_of(gloves(), on: "2027-02-10"), day("2027-02-10"))
  expect product.move(:switched, day("2027-02-09")) fails :before_approval
  product.move(:switched, day("2027-02-10"))
  expect product.choice().switched_on == day("2027-02-10")
}

test "an approval can't be for tomorrow, for another product, or written over" {
  today = day("2027-02-10")
  var product = Product(1, gloves(), today)
  expect product.approve(approval_of(gloves(), on: "2027-02-11"), today) fails :approval_in_future
  expect product.approve(approval_of(supply("Gowns", 1, 1, 1)), today) fails :approval_for_another
  product.approve(approval_of(gloves()), today)
  expect product.approve(approval_of(gloves()), today) fails :already_approved
}

test "another replacement needs another approval, but a new price doesn't" {
  var product = switched(1, gloves(), "2027-03-01")
  product.revise(supply("GLOVES", 200, 11, 7))
  expect product.stage == :switched

  var details = gloves()
  if edit details.offer is some(offer) { offer.item = named("Latex gloves") }
  product.revise(details)
  expect product.stage == :on_trial and product.approval is none
}

test "a product with no offer stays" {
  var product = switched(1, gloves(), "2027-03-01")
  product.revise(Details { ..gloves(), offer: none })
  expect product.stage == :staying and product.approval is none
  expect product.move(:on_trial, day("2027-03-01")) fails :no_offer
}

test "a planned date that has passed is taken as today, and a real one is kept" {
  today = day("2027-06-01")
  expect Product(1, gloves(), day("2027-03-01")).expected_on(today) == today
  expect Product(1, gloves(), day("2027-09-01")).expected_on(today) == day("2027-09-01")
  expect switched(1, gloves(), "2027-03-01").expected_on(today) == day("2027-03-01")
}

test "an approver whose name doesn't show is refused, though an older board may have one" {
  nobody = json.try_decode<Name>("\"\u{200b}\"") else panic("it was refused")
  var product = Product(1, gloves(), day("2027-03-01"))
  approval = Approval { ..approval_of(gloves()), by: nobody }
  expect product.approve(approval, day("2027-03-01")) fails :no_approver
}

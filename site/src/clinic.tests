// A small board whose figures can be worked out by hand, and steps that the page tests share. The
// page's clock starts on March 1, 2027, and so does this board's year, which has 366 days.
import json
import test_tabs { BrowserTab, css, open_blank_tab }
import ./rules/contract { Tier }
import ./rules/details { Details, Quantity }
import ./rules/helpers { approval_of, day, deal, first_day, plan_of, start_year, supply }
import ./rules/plan { Plan }

// Acme sells $100,000 a year: $36,600 of gloves, $7,320 each of pumps and tubes, and the rest in
// packs. It pays 2% from $50,000 and 10% from $80,000. Bolt pays 25% from a 90% share of Infusion.
pub fn clinic() -> Plan {
  today = day("2027-03-01")
  var plan = Plan("Clinic", first_day("2027-03-01"))
  gloves = supply("Gloves", 3660, 10, 9, switching_cost: 500)
  id = plan.add(gloves, today)
  plan.approve(id, approval_of(gloves, on: "2027-02-15"), today)
  plan.move(id, :approved, today)
  _ = plan.add(supply("Pumps", 366, 20, 20, switching_cost: 100, category: "Infusion"), today)
  _ = plan.add(supply("Tubes", 732, 10, 10.50, category: "Infusion"), today)
  _ = plan.add(
    Details { ..supply("Packs", 1000, 48.76, 0, category: "Surgery"), offer: none },
    today,
  )
  plan.put_contract(deal("Acme", [
    Tier { threshold: 50_000, rate: 2 },
    Tier { threshold: 80_000, rate: 10 },
  ]))
  plan.put_contract(
    deal("Bolt", [Tier { threshold: 90, rate: 25 }], basis: :share, category: "Infusion")
  )
  plan
}

// A plainer board for the same year. Acme sells $100,000 at $10 a unit, and pays 10% from $80,000.
// Bolt offers these products at $8, with no switching cost, and the rest is in packs, which have no
// offer. The products have ids from 1, and are staying, though each has its approval.
pub fn ward(offered: [(Str, Quantity)] = [("Gloves", 3660)]) -> Plan {
  packs = supply("Packs", 10_000 - offered.sum(it => Int(it.1)), 10, 0)
  var plan = plan_of(
    offered.map(((name, quantity)) => supply(name, quantity, 10, 8))
      + [Details { ..packs, offer: none }],
    [deal("Acme", [Tier { threshold: 80_000, rate: 10 }])],
  )
  start_year(edit plan, "2027-03-01")
  plan
}

pub fn open_clinic() -> BrowserTab { open_plan(clinic()) }

pub fn open_plan(plan: Plan) -> BrowserTab {
  tab = open_blank_tab()
  tab.store(:local, "plan", json.encode(plan))
  tab.visit("/")
  tab
}

// The true saving, and then its prices, rebates and switching costs.
pub fn totals(tab: BrowserTab) -> List<Text> { tab.texts(css(".sum dd")) }

pub fn cards(tab: BrowserTab, stage: Str) -> List<Text> {
  tab.texts(css("[data-stage={stage}] h3"))
}

pub fn alerts(tab: BrowserTab) -> List<Text> { tab.texts(css("dialog [role=alert]")) }

pub fn pick(tab: BrowserTab, product: Str, item: Str) {
  tab.click("More for {product}")
  tab.click(css("[role=menuitem]", text: item))
}

// Switches a product, and records its approval on the way if that's asked for.
pub fn switch(tab: BrowserTab, product: Str, on: Str = "2027-03-01") {
  pick(tab, product, "Move to Switched")
  if tab.is_visible("Approved by") {
    tab.type("Approved by", "Dr. Lund")
    tab.click("Record approval")
  }

  tab.type("Date of the switch", on)
  tab.click("Switch")
}

pub fn from_file_menu(tab: BrowserTab, item: Str) {
  tab.click("File")
  tab.click(item)
}

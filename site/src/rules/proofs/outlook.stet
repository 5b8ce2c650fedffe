part of outlook

// Setting a card to what it is already changes nothing.
pub proof fn unchanged(outlook: Outlook, product: Product) {
  require outlook.has(product)

  claim identical(
    truth.board_with(outlook.products, product.id, truth.as_it_stands(product).switched_on),
    truth.board(outlook.products),
  )
}

// Adding a switch's change to the books, or taking it away, is the same as adding them up again.
pub proof fn one_switch(
  outlook: Outlook,
  product: Product,
  on: Date,
  change: Books,
  without: Books,
  with_it: Books,
) {
  spec off = truth.board_with(outlook.products, product.id, none)
  spec made = truth.board_with(outlook.products, product.id, on)

  require outlook.has(product)
  require change.are_change(product.details, on, outlook.contracts, outlook.year)
  require with_it.are_sum(without, change, 1) or without.are_sum(with_it, change, -1)

  claim without.are_for(off, outlook.contracts, outlook.year)
    == with_it.are_for(made, outlook.contracts, outlook.year)

  switch_differs(outlook, product, on, change)
}

pub proof fn switch_differs(outlook: Outlook, product: Product, on: Date, change: Books) {
  spec off = truth.board_with(outlook.products, product.id, none)
  spec made = truth.board_with(outlook.products, product.id, on)

  require outlook.has(product)
  require change.are_change(product.details, on, outlook.contracts, outlook.year)

  claim change.are_between(off, made, outlook.contracts, outlook.year)

  if outlook.products.find_where(it => it.id == product.id) is some(at) {
    one_choice(off, made, at, product.details, on, outlook.contracts, outlook.year, change)
  }
}

pub proof fn one_choice(
  off: [Choice],
  made: [Choice],
  at: Size,
  details: Details,
  on: Date,
  contracts: [Contract],
  year: Year,
  change: Books,
) {
  require at < off.size and identical(off[at], Choice { details, switched_on: none })
  require identical(made, off.with_item_at(at, Choice { details, switched_on: on }))
  require change.are_change(details, on, contracts, year)

  claim change.are_between(off, made, contracts, year)
}

pub spec fn Switch.tally(self, at: Int) -> Tally {
  if 0 <= at < @change.tallies.size {
    @change.tallies[at]
  } else {
    Tally { counted: 0, whole: 0, rebated: 0 }
  }
}

pub spec fn added_counted(switches: [Switch], at: Int, dropped: [Int]) -> Int {
  switches.sum(it => if truth.goes_ahead(it.product, dropped) { it.tally(at).counted } else { 0 })
}

pub spec fn added_whole(switches: [Switch], at: Int, dropped: [Int]) -> Int {
  switches.sum(it => if truth.goes_ahead(it.product, dropped) { it.tally(at).whole } else { 0 })
}

pub spec fn added_rebated(switches: [Switch], at: Int, dropped: [Int]) -> Int {
  switches.sum(it => if truth.goes_ahead(it.product, dropped) { it.tally(at).rebated } else { 0 })
}

spec fn added_invoices(switches: [Switch]) -> Int {
  switches.sum(it => if truth.goes_ahead(it.product, []) { it.change.invoices } else { 0 })
}

spec fn added_costs(switches: [Switch]) -> Int {
  switches.sum(it => if truth.goes_ahead(it.product, []) { it.change.switching_costs } else { 0 })
}

spec fn are_ahead(books: Books, now: Books, switches: [Switch]) -> Bool {
  books.invoices == now.invoices + added_invoices(switches)
    and books.switching_costs == now.switching_costs + added_costs(switches)
    and books.tallies.size == now.tallies.size
    and every at, tally in books.tallies {
      tally.counted == now.tallies[at].counted + added_counted(switches, at, [])
        and tally.whole == now.tallies[at].whole + added_whole(switches, at, [])
        and tally.rebated == now.tallies[at].rebated + added_rebated(switches, at, [])
    }
}

proof fn all_ahead(outlook: Outlook, switches: [Switch], today: Date, books: Books) {
  spec ahead = truth.board_ahead(outlook.products, today, [])

  require outlook.lists(switches, today) and are_ahead(books, outlook.now, switches)

  claim books.are_for(ahead, outlook.contracts, outlook.year)

  money_ahead(switches, outlook.products, today, outlook.contracts, outlook.year)
  prove every at, contract in outlook.contracts {
    books.tallies[at].is_for(contract, ahead, outlook.year)
  } by {
    tally_ahead(switches, outlook.products, today, outlook.contracts, outlook.year, at, [])
  }
}

// The part of `Outlook.lists` that's still true with the last product left off.
pub spec fn are_changes(
  switches: [Switch],
  products: [Product],
  today: Date,
  contracts: [Contract],
  year: Year,
) -> Bool {
  offered = products.filter(product => product.details.offer is not none)
  switches.size == offered.size and every at, switch in switches {
    identical(switch.product, offered[at])
      and switch.change.are_change(
        switch.product.details,
        truth.expected_day(switch.product, today),
        contracts,
        year,
      )
  }
}

spec fn but_last(switches: [Switch], products: [Product]) -> [Switch] {
  has_last = products.last() is some(last) and last.details.offer is not none
  if has_last and switches.size > 0 { switches[..switches.size - 1] } else { switches }
}

proof fn last_left_off(
  switches: [Switch],
  products: [Product],
  today: Date,
  contracts: [Contract],
  year: Year,
) {
  require products.size > 0 and are_changes(switches, products, today, contracts, year)

  spec last = products[products.size - 1]

  claim are_changes(
    but_last(switches, products),
    products[..products.size - 1],
    today,
    contracts,
    year,
  )
  claim if last.details.offer is not none {
    switches.size > 0
      and identical(switches[switches.size - 1].product, last)
      and switches[switches.size - 1].change.are_change(
        last.details,
        truth.expected_day(last, today),
        contracts,
        year,
      )
  }
}

proof fn money_ahead(
  switches: [Switch],
  products: [Product],
  today: Date,
  contracts: [Contract],
  year: Year,
) {
  spec now = truth.board(products)
  spec ahead = truth.board_ahead(products, today, [])

  require are_changes(switches, products, today, contracts, year)
  decreases products.size

  claim truth.invoices(ahead, year) == truth.invoices(now, year) + added_invoices(switches)
  claim truth.switching_costs(ahead) == truth.switching_costs(now) + added_costs(switches)

  if products.size > 0 {
    last_left_off(switches, products, today, contracts, year)
    money_ahead(but_last(switches, products), products[..products.size - 1], today, contracts, year)
  }
}

pub proof fn tally_ahead(
  switches: [Switch],
  products: [Product],
  today: Date,
  contracts: [Contract],
  year: Year,
  at: Size,
  dropped: [Int],
) {
  require at < contracts.size and are_changes(switches, products, today, contracts, year)

  spec now = truth.board(products)
  spec ahead = truth.board_ahead(products, today, dropped)
  spec contract = contracts[at]

  decreases products.size

  claim truth.all_counted(contract, ahead, year)
    == truth.all_counted(contract, now, year) + added_counted(switches, at, dropped)
  claim truth.all_whole(contract, ahead, year)
    == truth.all_whole(contract, now, year) + added_whole(switches, at, dropped)
  claim truth.all_rebated(contract, ahead, year)
    == truth.all_rebated(contract, now, year) + added_rebated(switches, at, dropped)

  if products.size > 0 {
    last_left_off(switches, products, today, contracts, year)
    tally_ahead(
      but_last(switches, products),
      products[..products.size - 1],
      today,
      contracts,
      year,
      at,
      dropped,
    )
  }
}

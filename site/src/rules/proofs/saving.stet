part of saving

proof fn rebates_add_up(lines: [Line], tallies: [Tally], contracts: [Contract]) {
  require contracts.size <= tallies.size
  require every at, contract in contracts { tallies[at] == contract.tally(lines) }

  claim rebates_on(tallies, contracts)
    == contracts.sum(contract => contract.rebate(contract.tally(lines)))

  if contracts.size > 0 {
    rebates_add_up(lines, tallies, contracts[..contracts.size - 1])
  }
}

proof fn books_ignore_order(one: [Line], other: [Line], contracts: [Contract]) {
  require is_permutation(one, other)

  claim Books.of(one, contracts) == Books.of(other, contracts)
}

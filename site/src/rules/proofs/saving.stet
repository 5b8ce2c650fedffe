part of saving

// These books are the difference between two boards.
pub spec fn Books.are_between(
  self,
  from: [Choice],
  to: [Choice],
  contracts: [Contract],
  year: Year,
) -> Bool {
  @invoices == truth.invoices(to, year) - truth.invoices(from, year)
    and @switching_costs == truth.switching_costs(to) - truth.switching_costs(from)
    and @tallies.size == contracts.size
    and every at, contract in contracts {
      @tallies[at].counted
          == truth.all_counted(contract, to, year) - truth.all_counted(contract, from, year)
        and @tallies[at].whole
          == truth.all_whole(contract, to, year) - truth.all_whole(contract, from, year)
        and @tallies[at].rebated
          == truth.all_rebated(contract, to, year) - truth.all_rebated(contract, from, year)
    }
}

pub proof fn rebates_add_up(books: Books, board: [Choice], contracts: [Contract], year: Year) {
  require books.are_for(board, contracts, year)

  claim rebates_on(books.tallies, contracts) == truth.rebates(board, contracts, year)
}

pub proof fn cost_ignores_order(one: [Choice], other: [Choice], contracts: [Contract], year: Year) {
  require is_permutation(one, other)

  claim truth.invoices(one, year) == truth.invoices(other, year)
  claim truth.switching_costs(one) == truth.switching_costs(other)
  claim truth.rebates(one, contracts, year) == truth.rebates(other, contracts, year)
}

proof fn invoices_add_up(lines: [Line], board: [Choice], year: Year) {
  require lines.size == board.size
  require every at, choice in board { lines[at].is_for(choice, year) }

  claim lines.sum(line => line.kept.amount + line.moved.amount) == truth.invoices(board, year)
  claim lines.sum(line => line.switching_cost) == truth.switching_costs(board)

  if lines.size > 0 {
    invoices_add_up(lines[..lines.size - 1], board[..board.size - 1], year)
  }
}

proof fn lines_add_up(lines: [Line], board: [Choice], contract: Contract, year: Year) {
  require lines.size == board.size
  require every at, choice in board { lines[at].is_for(choice, year) }

  claim lines.sum(line => contract.exact_counted(line)) == truth.all_counted(contract, board, year)
  claim lines.sum(line => contract.exact_whole(line)) == truth.all_whole(contract, board, year)
  claim lines.sum(line => contract.exact_rebated(line)) == truth.all_rebated(contract, board, year)

  if lines.size > 0 {
    lines_add_up(lines[..lines.size - 1], board[..board.size - 1], contract, year)
  }
}

pub proof fn net_is_true_over(
  saving: Saving,
  before: [Choice],
  after: [Choice],
  contracts: [Contract],
  years: [Year],
) {
  require saving.is_over(before, after, contracts, years)

  claim saving.prices + saving.rebates - saving.switching_costs
    == truth.cost_over(before, contracts, years) - truth.cost_over(after, contracts, years)
}

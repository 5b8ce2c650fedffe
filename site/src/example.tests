import ./rules/helpers { day }
import ./rules/outlook { Outlook }
import ./rules/pairs { find_pairs }

test "on any day, the example has gloves that lose money and one pair that pays" {
  for today in day("2027-01-01").through(day("2028-12-31")) {
    board = example(today)
    outlook = Outlook.of(board)
    switches = outlook.switches(today)
    expect switches.any(it => it.product.name() == "Exam gloves" and it.saving.net() < 0)
    expect find_pairs(outlook, switches).size == 1
  }
}

import ./model { board_from }

test "a contract that's opened and saved again is unchanged" (seed: u32) {
  for contract in board_from(seed).contracts {
    // With no category, there's nothing for a rebate to be bundled with.
    is_bundled = contract.is_bundled and contract.category is not none
    expect ContractDraft.of(contract).finish() == Contract { ..contract, is_bundled }
  }
}

import ./helpers { supply }

test "a product that's opened and saved again is unchanged" {
  offered = supply("Gowns", 12, 3.40, 5.60, switching_cost: 78, category: "Apparel")
  for details in [offered, Details { ..offered, offer: none }] {
    expect ProductDraft.of(details).finish() == details
  }
}

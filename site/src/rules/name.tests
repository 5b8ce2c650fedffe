import ./helpers { nothing_seen, pasted }

test "names match just when they read the same, however they were pasted" (seed: u32, other: u32) {
  names = ["Acme", "Acme Medical", "Acme Médical", "AcmeMedical", "Acme Medical 2"]
  for one in names {
    for another in names {
      expect named(pasted(one, seed)).matches(named(pasted(another, other))) == (one == another)
    }
  }
}

test "text is a name just if some of it shows" (before: List<u8>, after: List<u8>) {
  for middle in ["", "a", "7", "-", "é", "李", "ع", "✓"] {
    typed = nothing_seen(before) + middle + nothing_seen(after)
    expect (Name.of(typed) is none) == middle.is_empty()
  }
}

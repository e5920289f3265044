// No page test can see a leak, since the rules never allow one.
test "the ledger owns up to a leak, however small, and to pigment from nowhere" {
  even = Accounts { dipped: 524_288_000, brush: 500_000_000, sheet: 24_000_000, tissue: 288_000 }
  expect balance(even) == "Of 2.0 mg from the pans, none is lost."
  expect balance(Accounts { ..even, sheet: 23_999_998 })
    == "Of 2.0 mg from the pans, 2 units are lost."
  expect balance(Accounts { ..even, tissue: 288_005 })
    == "Of 2.0 mg from the pans, -5 units are lost."
}

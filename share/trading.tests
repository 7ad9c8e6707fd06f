import ./plan { plan_of }
import ./seating { guest, sketched }

// Trades the tables of the second course, where `newcomers` has a letter for each who may move.
fn traded(sketches: [Str], newcomers: Str) -> Seating {
  plan = plan_of(sketches)
  with_tables_traded(Outlook(plan, plan.courses[1]), plan, newcomers.bytes.map(guest))
}

test "two tables of different sizes trade places if each has room for the other's guests" {
  expect traded(["ab. cde.", "a.b .cde"], "abcde") == sketched("cde ab..")
  expect traded(["ab cde", "ab cde"], "abcde") == sketched("ab cde")
}

test "a table doesn't trade if a host seated anyone at it, or with one that's empty" {
  expect traded(["ab cd", "ab cd"], "abc") == sketched("ab cd")
  expect traded(["ab ..", "ab .."], "ab") == sketched("ab ..")
}

import ./plan
import ./samples { cargo, disk_of_five, report }

test "an entry's fate follows from what's known to be committed" {
  partial = Evidence {
    witnesses: [],
    known: [cargo(1, "tea"), cargo(3, "rum")],
    is_complete: false,
  }

  expect partial.fate(1, cargo(3, "rum")) == :committed
  expect partial.fate(1, cargo(4, "salt")) == :never_committed
  expect partial.fate(2, cargo(2, "salt")) == :never_committed
  expect partial.fate(2, cargo(3, "salt")) == :unknown
  expect Evidence { ..partial, known: [] }.fate(0, cargo(1, "tea")) == :unknown
  expect Evidence { ..partial, is_complete: true }.fate(2, cargo(3, "salt")) == :never_committed
}

test "a survivor's losing branch is stranded, and the winning one is uncertain" {
  a = report("a", disk_of_five(1, 2, [cargo(1, "tea"), cargo(1, "rum"), cargo(1, "rice")]))
  b = report("b", disk_of_five(2, 1, [cargo(1, "tea"), cargo(2, "salt")]))
  expect assess(plan.draw(1, [a, b]), Coordinator(["a", "b", "c", "d", "e"])) == Losses {
    uncertain: [Finding { number: 3, entry: cargo(2, "salt"), fate: :unknown, holders: ["b"] }],
    stranded: [
      Finding { number: 3, entry: cargo(1, "rum"), fate: :unknown, holders: ["a"] },
      Finding { number: 4, entry: cargo(1, "rice"), fate: :unknown, holders: ["a"] },
    ],
    missing: ["c", "d", "e"],
  }
}

test "a stranded entry is listed once, and the same cargo in another place is another entry" {
  logs = [[cargo(2, "tea"), cargo(2, "tea")], [cargo(1, "tea"), cargo(2, "tea")]]
  witnesses = logs.map(entries => report("a", disk_of_five(2, 1, copy entries)))
  expect find_stranded(disk_of_five(1, 1, []).log.entries, witnesses)
    == [(1, cargo(1, "tea")), (1, cargo(2, "tea")), (2, cargo(2, "tea"))]
}

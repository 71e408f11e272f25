import ./samples { cargo, disk_of_five }

test "one long line of cargo doesn't pad out every other line of the log" {
  entries = [cargo(1, "x".repeat(10_000))] + List.filled(100, cargo(1, "tea"))
  listing = log_listing(disk_of_five(1, 1, entries))
  expect listing.size < 20_000
  expect listing.contains("x".repeat(10_000)) and listing.count("tea") == 100
}

import ./samples { cargo, disk_of_five, stranded_as }

test "a copy is shown with its origin" {
  expect record(:copy_of(stranded_as(3, "tea"))) == "tea (from cluster 0 entry 3 term 1)"
}

test "one long line of cargo doesn't pad out every other line of the log" {
  entries = [cargo(1, "x".repeat(10_000))] + List.filled(100, cargo(1, "tea"))
  listing = log_listing(disk_of_five(1, 1, entries))
  expect listing.size < 20_000
  expect listing.contains("x".repeat(10_000)) and listing.count("tea") == 100
}

// A cell has 2 to the power of this many characters.
type Magnitude = Int where 0 <= it <= 13

test "a table has each cell whole and in its place, with little padding" (
  shape: List<(Magnitude, Magnitude, Magnitude)>,
) {
  var rows = List<List<Text>>()
  for (x, y, z) in shape {
    rows.push(["x".repeat(1 << x), "y".repeat(1 << y), "z".repeat(1 << z)])
  }

  lines = columns(rows).lines().map(line => copy line)
  expect lines.map(line => line.words().list().join(" ")) == rows.map(row => row.join(" "))
  for line in lines { expect line.count(" ") < 300 }
}

fn Network.drain(edit self) -> List<Packet<T>> {
  var arrived = List<Packet<T>>()
  for _ in 0..max_delay_ticks { arrived.append(@tick()) }
  arrived
}

// What arrives of the numbers 0 to 999, sent from a to b.
fn arrivals(loss: Percent) -> List<Int> {
  var network = new<Int>(random.new(1), loss)
  for body in 0..1000 { network.send(Packet { from: "a", to: "b", body }) }
  network.drain().map(packet => packet.body)
}

test "packets are reordered and repeated, and lost at the given rate" {
  expect Set.of(arrivals(0)).size == 1000
  expect arrivals(0).size > 1000
  expect not arrivals(0).is_sorted()
  expect 650 < Set.of(arrivals(30)).size < 750
  expect arrivals(100) == []
}

test "an island keeps its own traffic, and loses what was on its way in" {
  var network = new<Int>(random.new(1), 0)
  network.send(Packet { from: "c", to: "a", body: 1 })
  network.isolate(["a", "b"])
  network.send(Packet { from: "a", to: "b", body: 2 })
  network.send(Packet { from: "a", to: "c", body: 3 })
  expect network.drain().map(packet => packet.body).sorted() == [2]

  network.heal()
  expect network.connects("a", "c")
}

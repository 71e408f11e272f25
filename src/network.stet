// A simulated network that delays, reorders, repeats and loses packets, and can be cut into
// islands.
import random
import ./log { Name }

const max_delay_ticks = 4
const repeat_percent = 3

pub type Percent = Int where 0 <= it <= 100

pub data Packet<T> { from: Name, to: Name, body: T }

pub type Network<T> {
  rng: random.Rng,
  loss: Percent,
  // The packets that are due at the next tick come first.
  in_flight: Deque<List<Packet<T>>> = Deque(),
  // Whoever isn't listed is on the mainland.
  islands: Map<Name, Int> = Map(),
  island_count: Int = 0,
}

pub fn new<T: Copy + Owned>(take rng: random.Rng, loss: Percent) -> Network<T> {
  Network { rng, loss }
}

// From now on these reach each other, and nobody else.
pub fn Network.isolate(edit self, names: [Name]) {
  @island_count += 1
  for name in names { @islands[name] = @island_count }
}

pub fn Network.heal(edit self) { @islands.clear() }

pub fn Network.connects(self, a: Name, b: Name) -> Bool { @islands.get(a) == @islands.get(b) }

pub fn Network.send<T: Copy>(edit self, take packet: Packet<T>) {
  if not @connects(packet.from, packet.to) or @rng.below(100) < @loss { return }
  if @rng.below(100) < repeat_percent { @schedule(packet) }
  @schedule(packet)
}

fn Network.schedule(edit self, take packet: Packet<T>) {
  slot = @rng.below(max_delay_ticks)
  while @in_flight.size <= slot { @in_flight.push_back([]) }
  @in_flight[slot].push(packet)
}

// Lets one tick pass, and returns the packets that arrive.
pub fn Network.tick(edit self) -> List<Packet<T>> {
  var due = @in_flight.pop_front() else return []
  due.retain(packet => @connects(packet.from, packet.to))
  due
}

// A simulated network that delays, reorders, drops and repeats messages, and can be partitioned.
import random
import ./millis { max_millis }

pub data Settings { seed: Int = 1, max_delay: Delay = 10, loss: Loss = 0, repeats: Percent = 0 }

pub type Delay = Int where 1 <= it <= max_millis
pub type Percent = Int where 0 <= it <= 100
pub type Loss = Int where 0 <= it <= 99  // A run would never end if everything were dropped.

pub type Network {
  pub readonly settings: Settings,
  rng: random.Rng,
  islands: List<List<Size>> = [],  // Each is a group of nodes that's cut off from the rest.
  pub readonly sent: Size = 0,
  pub readonly dropped: Size = 0,
}

pub fn Network.new(settings: Settings) -> Network {
  Network { settings, rng: random.new(settings.seed) }
}

pub fn Network.isolate(edit self, island: [Size]) { @islands.push(island) }

pub fn Network.rejoin(edit self, island: [Size]) {
  at = @islands.find_where(other => other == island) else panic("only an isolated group rejoins")
  _ = @islands.remove(at)
}

// How long each copy of a new message is in flight.
pub fn Network.delays(edit self) -> List<Int> {
  copies = if @happens(@settings.repeats) { 2 } else { 1 }
  @sent += copies
  List.filled_by(copies, _ => @rng.between(1, @settings.max_delay))
}

pub fn Network.connects(self, a: Size, b: Size) -> Bool {
  @islands.all(island => island.has(a) == island.has(b))
}

// Whether a copy that's due now gets through.
pub fn Network.delivers(edit self, from: Size, to: Size) -> Bool {
  is_dropped = not @connects(from, to) or @happens(@settings.loss)
  if is_dropped { @dropped += 1 }
  not is_dropped
}

fn Network.happens(edit self, chance: Percent) -> Bool { @rng.below(100) < chance }

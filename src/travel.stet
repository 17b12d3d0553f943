// The travel times and costs that managers supply.
import server/store

pub type Location = Text where 1 <= it.size <= 100

pub type Seconds = Int where 0 <= it <= 30 * 24 * 3_600

// A whole number of the company's smallest unit, such as cents. The limit keeps a route's total
// exact for a client that reads JSON numbers as floats.
pub type Cost = Int where 0 <= it <= 1_000_000_000_000

// The drive from one location straight to another. The way back is a leg of its own, and a detour
// may be quicker or cheaper than the direct leg.
pub data Leg { seconds: Seconds, cost: Cost }

pub data MissingLeg { from: Text, to: Text }

// A leg can be replaced but never removed, so every leg of a stored route stays known.
pub type Travel { pub readonly legs: store.Table<(Text, Text), Leg> = store.Table() }
pub Travel is store.Tables

pub fn Travel.new() -> Travel { Travel {} }

pub spec fn Travel.supplied(self, from: Str, to: Str) -> Leg? {
  if from == to { Leg { seconds: 0, cost: 0 } } else { @legs.contents().get((from, to)) }
}

// Returns none if no manager has supplied this leg. It can't be driven then.
pub fn Travel.leg(self, from: Str, to: Str) -> Leg? {
  claim result == @supplied(from, to)

  if from == to { Leg { seconds: 0, cost: 0 } } else { @legs.get((from, to)) }
}

// For a leg that's already part of a route.
pub fn Travel.known_leg(self, from: Str, to: Str) -> Leg {
  @leg(from, to) else panic("a route has only known legs, and a leg is never removed")
}

pub fn Travel.set_leg(edit self, from: Str, to: Str, leg: Leg) {
  require from != to

  @legs.put((from, to), leg)
}

// Who makes way when too many clients have signed in. A device that loses the network leaves a dead
// connection behind, and all that tells it from the device's new one is its silence.
import ./access { Role }

pub type Owner = (Role, Text)

// A connection that has signed in. An older one has a lower `id`.
pub data Seat { id: Int, owner: Owner, heard_at: MonotonicTime }

spec fn count_of(seats: [Seat], owner: Owner) -> Int { seats.count(seat => seat.owner == owner) }

// Of the connections whose owners have the most, returns the one that has been silent longest, and
// the oldest on a tie. There's none to spare if every owner has just one.
pub fn find_spare(seats: [Seat]) -> Seat? {
  claim (result is none) == every seat in seats { count_of(seats, seat.owner) == 1 }
  claim if result is some(spare) {
    seats.has(spare) and every seat in seats {
      count_of(seats, seat.owner) < count_of(seats, spare.owner)
        or (count_of(seats, seat.owner) == count_of(seats, spare.owner)
          and (spare.heard_at < seat.heard_at
            or (spare.heard_at == seat.heard_at and spare.id <= seat.id)))
    }
  }

  // Nobody is shut out: its owner keeps another connection, and none that's been silent for longer.
  claim if result is some(spare) {
    count_of(seats, spare.owner) >= 2 and every seat in seats {
      if seat.owner == spare.owner { seat.heard_at >= spare.heard_at }
    }
  }

  var counts = Map<Owner, Int>()
  for at, seat in seats {
    invariant every owner: Owner { (counts.get(owner) else 0) == count_of(seats[..at], owner) }
    invariant every _, count in counts { count >= 1 }

    counts.increment(seat.owner)
  }

  most = try counts.values().max()
  if most < 2 { return none }
  seats.filter(seat => counts.get(seat.owner) == most).min_by(seat => (seat.heard_at, seat.id))
}

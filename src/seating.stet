// Who makes way when too many clients have signed in. A device that loses the network leaves a dead
// connection behind, and all that tells it from the device's new one is its silence.
import ./access { Role }

pub type Owner = (Role, Text)

// A connection that has signed in. An older one has a lower `id`.
pub data Seat { id: Int, owner: Owner, heard_at: MonotonicTime }

// Of the connections whose owners have the most, returns the one that has been silent longest, and
// the oldest on a tie. There's none to spare if every owner has just one.
pub fn find_spare(seats: [Seat]) -> Seat? {
  var counts = Map<Owner, Int>()
  for seat in seats { counts.increment(seat.owner) }

  most = try counts.values().max()
  if most < 2 { return none }
  seats.filter(seat => counts.get(seat.owner) == most).min_by(seat => (seat.heard_at, seat.id))
}

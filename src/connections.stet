// Slots, the connections between them, and tables in which no slot is double-assigned.

pub type Number = Int where it >= 0

pub data Slot { card: Number, timeslot: Number }

pub Slot is Ordered

pub Slot is Shown {
  fn text(self) -> Text { "{@card}/{@timeslot}" }
}

// A connection is two-way. Its ends are kept in order, so that it has just one spelling, and `==`
// says whether two connections are the same.
pub data Connection { low: Slot, high: Slot } where low < high

// Returns none if both ends are the same slot.
pub fn Connection.between(a: Slot, b: Slot) -> Connection? {
  claim (result is none) == (a == b)
  claim if result is some(joined) { takes(joined, a) and takes(joined, b) }

  if a == b { return none }
  if a < b { Connection { low: a, high: b } } else { Connection { low: b, high: a } }
}

pub proof fn direction_is_ignored(a: Slot, b: Slot) {
  claim Connection.between(a, b) == Connection.between(b, a)
}

pub spec fn takes(connection: Connection, slot: Slot) -> Bool {
  connection.low == slot or connection.high == slot
}

pub spec fn is_taken(connections: [Connection], slot: Slot) -> Bool {
  any connection in connections { takes(connection, slot) }
}

pub spec fn share_a_slot(a: Connection, b: Connection) -> Bool {
  takes(a, b.low) or takes(a, b.high)
}

pub spec fn is_consistent(connections: [Connection]) -> Bool {
  every later in 0..connections.size {
    every earlier in 0..later { not share_a_slot(connections[earlier], connections[later]) }
  }
}

pub type Table { pub readonly connections: List<Connection> }
  // No slot is in more than one connection.
  claim is_consistent(@connections)

// Returns none if a slot is double-assigned.
pub fn Table.of(connections: [Connection]) -> Table? {
  claim (result is not none) == is_consistent(connections)
  claim if result is some(accepted) { accepted.connections == connections }

  var in_use = Set<Slot>()
  for at, connection in connections {
    invariant every slot: Slot {
      in_use.has(slot) == any earlier in connections[..at] { takes(earlier, slot) }
    }

    if in_use.has(connection.low) or in_use.has(connection.high) { return none }
    in_use.add(connection.low)
    in_use.add(connection.high)
  }

  Table { connections }
}

pub fn Table.has_same_connections(self, other: Table) -> Bool {
  claim result == are_the_same(self, other)

  Set.of(@connections) == Set.of(other.connections)
}

// The order of the connections doesn't matter.
pub spec fn are_the_same(a: Table, b: Table) -> Bool {
  every connection: Connection {
    a.connections.has(connection) == b.connections.has(connection)
  }
}

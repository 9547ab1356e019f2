// Helpers for tests that use one card, so that a pair of timeslots stands for a connection.
import ./connections { Connection, Slot, Table }

pub fn joining(a: u8, b: u8) -> Connection {
  Connection.between(Slot { card: 1, timeslot: a }, Slot { card: 1, timeslot: b })
    else panic("the test joins two different slots")
}

pub fn table_of(pairs: [(u8, u8)]) -> Table {
  Table.of(pairs.map(((a, b)) => joining(a, b))) else panic("the test's table is consistent")
}

// Which slots a node has, and which of those are free.
part proofs/cards

import ./connections { Connection, Number, Slot, is_taken }
import ./numbers { NumberSet, Range, covers, end_of, is_in }

// Consecutively numbered cards, each with the same timeslots.
pub data Group { cards: Range, timeslots: NumberSet }

// The groups ascend, and share no card.
pub type CardList { pub readonly groups: List<Group> }
  claim are_in_order(@groups)

// Returns none if a card is in two of the groups.
pub fn CardList.of(groups: [Group]) -> CardList? {
  claim if result is some(list) {
    every slot: Slot {
      is_in_groups(list.groups, slot) == is_in_groups(groups, slot)
    }
  }

  sorted = groups.sorted_by(group => group.cards.first)
  for at in 1..sorted.size {
    if sorted[at].cards.first <= sorted[at - 1].cards.last { return none }
  }

  CardList { groups: sorted }
}

// Why a slot isn't listed.
pub type Missing = card | timeslot

// Returns none for a slot that's listed.
pub fn CardList.missing(self, slot: Slot) -> Missing? {
  claim (result is none) == is_in_groups(@groups, slot)
  claim (result == :card) == not has_card(@groups, slot.card)

  at = @groups.partition_point(group => group.cards.last < slot.card)
  group = @groups.get(at) else return :card
  if slot.card < group.cards.first { return :card }
  if group.timeslots.has(slot.timeslot) { none } else { :timeslot }
}

// How many of the connections take a slot that isn't listed.
pub fn CardList.count_unlisted(self, connections: [Connection]) -> Int {
  claim result == connections.count(connection => not are_both_listed(self, connection))

  connections.count(connection => {
    @missing(connection.low) is not none or @missing(connection.high) is not none
  })
}

// Every listed card, in order, with the timeslots that none of the connections takes. Groups are as
// long as they can be.
pub fn CardList.free(self, connections: [Connection]) -> List<Group> {
  claim every slot: Slot {
    is_in_groups(result, slot) == (is_in_groups(@groups, slot) and not is_taken(connections, slot))
  }

  claim are_in_order(result), every card: Int { has_card(result, card) == has_card(@groups, card) }

  taken = timeslots_by_card(connections)
  busy_cards = taken.keys().sorted()
  var free = List<Group>()
  for at, group in @groups {
    invariant is_free_up_to(
      free,
      @groups,
      connections,
      if at == 0 { -1 } else { @groups[at - 1].cards.last },
    )

    pieces = group.cards.cut_around(busy_cards)
    proof nothing_is_between(free, self, connections, at)
    for done, piece in pieces {
      invariant is_free_up_to(free, @groups, connections, end_of(pieces[..done], group.cards.first))

      timeslots = if piece.is_chosen {
        group.timeslots.without(taken[piece.range.first])
      } else {
        group.timeslots
      }

      prove every slot: Slot {
        if covers(piece.range, slot.card) {
          is_in(timeslots.ranges, slot.timeslot)
            == (is_in(group.timeslots.ranges, slot.timeslot) and not is_taken(connections, slot))
        }
      }

      proof card_has_one_group(self, at)
      add_group(edit free, Group { cards: piece.range, timeslots })
    }
  }

  free
}

fn timeslots_by_card(connections: [Connection]) -> Map<Number, List<Number>> {
  claim every slot: Slot { is_on_card(result, slot) == is_taken(connections, slot) }

  var taken = Map<Number, List<Number>>()
  for at, connection in connections {
    invariant every slot: Slot { is_on_card(taken, slot) == is_taken(connections[..at], slot) }

    for slot in [connection.low, connection.high] {
      taken.get_or_insert(slot.card, []).push(slot.timeslot)
    }
  }

  taken
}

fn add_group(edit groups: List<Group>, take next: Group) {
  proved require are_in_order(groups), every group in groups { group.cards.last < next.cards.first }
  claim are_in_order(groups), every group in groups { group.cards.last <= next.cards.last }
  claim every card: Int {
    has_card(groups, card) == (has_card(old groups, card) or covers(next.cards, card))
  }

  claim every slot: Slot {
    is_in_groups(groups, slot)
      == (is_in_groups(old groups, slot)
        or (covers(next.cards, slot.card) and is_in(next.timeslots.ranges, slot.timeslot)))
  }

  if edit groups.last() is some(previous)
      and previous.cards.last == next.cards.first - 1
      and previous.timeslots == next.timeslots {
    previous.cards = Range { first: previous.cards.first, last: next.cards.last }
  } else {
    groups.push(next)
  }
}

// What a node has. Its card list may be out of date, so its connections needn't be listed.
pub data Inventory { cards: CardList, connections: Set<Connection> }

// The slots that stop a connection from being made, the lower one first.
pub fn Inventory.missing_for(self, connection: Connection) -> List<(Slot, Missing)> {
  claim result.is_empty() != is_ruled_out(connection, self)

  var found = List<(Slot, Missing)>()
  for slot in [connection.low, connection.high] {
    if @cards.missing(slot) is some(part) and not @connections.has(connection) {
      found.push((slot, part))
    }
  }

  found
}

pub spec fn are_in_order(groups: [Group]) -> Bool {
  every later in 0..groups.size {
    every earlier in 0..later { groups[earlier].cards.last < groups[later].cards.first }
  }
}

pub spec fn has_card(groups: [Group], card: Int) -> Bool {
  any group in groups { covers(group.cards, card) }
}

pub spec fn is_in_groups(groups: [Group], slot: Slot) -> Bool {
  any group in groups {
    covers(group.cards, slot.card) and is_in(group.timeslots.ranges, slot.timeslot)
  }
}

pub spec fn are_both_listed(cards: CardList, connection: Connection) -> Bool {
  is_in_groups(cards.groups, connection.low) and is_in_groups(cards.groups, connection.high)
}

// Whether a connection is new to the node, and takes a slot that isn't listed.
pub spec fn is_ruled_out(connection: Connection, inventory: Inventory?) -> Bool {
  inventory is some(node)
    and not node.connections.has(connection)
    and not are_both_listed(node.cards, connection)
}

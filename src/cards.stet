// Which slots a node has.
import ./connections { Number, Slot }
import ./numbers { NumberSet, Range }

// Consecutively numbered cards, each with the same timeslots.
pub data Group { cards: Range, timeslots: NumberSet }

// The groups ascend, and share no card.
pub type CardList { pub readonly groups: List<Group> }

// Returns none if a card is in two of the groups.
pub fn CardList.of(groups: [Group]) -> CardList? {
  sorted = groups.sorted_by(group => group.cards.first)
  for at in 1..sorted.size {
    if sorted[at].cards.first <= sorted[at - 1].cards.last { return none }
  }

  CardList { groups: sorted }
}

// Why a slot isn't listed.
pub type Missing = card | timeslot

// Returns none for a slot that's listed.
pub fn CardList.missing(self, slot: Slot) -> Missing? {
  at = @groups.partition_point(group => group.cards.last < slot.card)
  group = @groups.get(at) else return :card
  if slot.card < group.cards.first { return :card }
  if group.timeslots.has(slot.timeslot) { none } else { :timeslot }
}

// Terms and lemmas for the proofs of cards.stet.
part of cards

spec fn is_on_card(timeslots: Map<Number, List<Number>>, slot: Slot) -> Bool {
  timeslots.get(slot.card) is some(numbers) and numbers.has(slot.timeslot)
}

// Whether `free` is right for the cards as far as `last`, and has no others.
spec fn is_free_up_to(
  free: [Group],
  listed: [Group],
  connections: [Connection],
  last: Int,
) -> Bool {
  are_in_order(free)
    and (every group in free { group.cards.last <= last })
    and (every card: Int {
      has_card(free, card) == (card <= last and has_card(listed, card))
    })
    and every slot: Slot {
      is_in_groups(free, slot)
        == (slot.card <= last and is_in_groups(listed, slot) and not is_taken(connections, slot))
    }
}

proof fn nothing_is_between(free: [Group], list: CardList, connections: [Connection], at: Int) {
  require 0 <= at < list.groups.size
  require is_free_up_to(
    free,
    list.groups,
    connections,
    if at == 0 { -1 } else { list.groups[at - 1].cards.last },
  )

  claim is_free_up_to(free, list.groups, connections, list.groups[at].cards.first - 1)
}

proof fn card_has_one_group(list: CardList, at: Int) {
  require 0 <= at < list.groups.size

  claim every slot: Slot {
    if covers(list.groups[at].cards, slot.card) {
      is_in_groups(list.groups, slot) == is_in(list.groups[at].timeslots.ranges, slot.timeslot)
    }
  }
}

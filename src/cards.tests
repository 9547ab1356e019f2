import ./card_text
import ./table_text

fn free_on(list: Str, connections: Str) -> List<Text> {
  free = card_text.parse(list).free(table_text.parse(connections).connections)
  free.map(group => "{group.cards}: {group.timeslots.text()}")
}

test "a connection takes each of its slots that's listed" {
  expect free_on("1-2 1-4", "1/1 2/3\n1/4 9/1\n2/1 2/44") == ["1: 2-3", "2: 2,4"]
}

test "cards share a group if they're consecutive and have the same free timeslots" {
  expect free_on("1 1-2\n2-4,6 1\n7 2", "1/2 3/9") == ["1-4: 1", "6: 1", "7: 2"]
  expect free_on("1 1\n2-3 2", "1/1 2/2") == ["1-2: ", "3: 2"]
}

test "the last card that there can be is like any other" {
  last = Int.max_value()
  expect free_on("0-{last} 1-2", "0/1 {last}/2") == ["0: 2", "1-{last - 1}: 1-2", "{last}: 1"]
}

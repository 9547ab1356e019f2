// Editing with --cards.
import server/scenarios { CommandResult, read_file, run_command, write_file }
import ./helpers {
  SlotNumber, as_shown, model_table, node, rewritten, run_during, run_leaving_draft, shown,
  with_saves,
}

const with_cards = "node.xc --cards cards.txt"

// As `with_saves`, with a card list in cards.txt.
fn with_card_list(saves: [[u8]], current: Str = node, scene: fn()) {
  with_saves(saves, current, () => {
    write_file("cards.txt", "1-2 1-15,17-31  # E1\n5 1-24\n")
    scene()
  })
}

test "a slot that isn't listed is marked, and gets no command until it's mended" with scenarios {
  with_card_list([node.replace("2/3", "2/44"), node.replace("2/3", "2/4")], () => {
    expect run_command(with_cards)
      == CommandResult { stdout: "disconnect 1/3 2/3\nconnect 1/3 2/4\n" }
    expect shown(1) == node + "#>> free on cards 1-2: 4-15,17-31\n#>> free on card 5: 1-24\n"
    expect shown(2) == """
      # node 7
      1/1 2/1  # bank
      1/2 2/2
      1/3 2/44  #>> ERROR: slot 2/44: no such timeslot
      #>> free on card 1: 4-15,17-31
      #>> free on card 2: 3-15,17-31
      #>> free on card 5: 1-24

      """
  })
}

test "the free lines aren't saved" with scenarios {
  with_card_list([], () => {
    write_file("add-1", "1/4 5/4\n")
    expect run_command("{with_cards} --save new.xc")
      == CommandResult { stdout: "connect 1/4 5/4\n" }
    expect read_file("new.xc") == node + "1/4 5/4\n"
  })
}

test "leaving only the header and the free lines cancels" with scenarios {
  with_card_list([as_shown("") + "#>> free on card 5: 1-24\n"], () => {
    expect run_command(with_cards)
      == CommandResult { exit_code: 1, stderr: "xconnect: no commands: the edit was canceled\n" }
  })
}

test "a card list that's missing, has errors or lists no card is refused before any editing"
    with scenarios {
  with_saves([], () => {
    expect run_command(with_cards)
      == CommandResult { exit_code: 2, stderr: "xconnect: cards.txt: no such file or folder\n" }

    write_file("cards.txt", concat(["1-2 1-31\n2,5 1-24\n#", [0xfc]]))
    expect run_command(with_cards) == CommandResult {
      exit_code: 2,
      stderr: """
        xconnect: cards.txt can't be a card list, so correct that file first
        cards.txt:1: card 2 is also on line 2
        cards.txt:2: card 2 is also on line 1
        cards.txt:3: this line isn't UTF-8: save the file as UTF-8

        """,
    }

    write_file("cards.txt", each("", "\u{feff}\n# 1 1-31\n"))
    expect run_command(with_cards) == CommandResult {
      exit_code: 2,
      stderr: "xconnect: cards.txt: it lists no card. Write a line such as \"1-2 1-15,17-31\"\n",
    }

    expect shown(1) is none
  })
}

test "a comment in CARDS may have a NUL" with scenarios {
  with_saves([node + "1/4 5/4\n"], () => {
    write_file("cards.txt", "1-5 1-4  # E1\0\n")
    expect run_command(with_cards) == CommandResult { stdout: "connect 1/4 5/4\n" }
  })
}

test "a change to CARDS while I edit isn't noticed" with scenarios {
  with_card_list(["oops\n", node + "1/4 5/4\n"], () => {
    expect run_during(1, with_cards, () => write_file("cards.txt", "9 1"))
      == CommandResult { stdout: "connect 1/4 5/4\n" }
  })
}

test "a draft is checked against the list that comes with --resume, if any" with scenarios {
  with_card_list([node + "1/4 9/1\n"], () => {
    (result, draft) = run_leaving_draft(with_cards)
    expect result.exit_code == 1 and result.stdout == ""
    expect run_command("node.xc --resume {draft}") == CommandResult { stdout: "connect 1/4 9/1\n" }
    expect shown(3) == node + "1/4 9/1\n"

    expect run_command("{with_cards} --resume {draft}").exit_code == 1
    expect shown(4) == shown(2)

    write_file("cards.txt", "1-9 1-4")
    expect run_command("{with_cards} --resume {draft}")
      == CommandResult { stdout: "connect 1/4 9/1\n" }
  })
}

test "connections that aren't listed can stay, and those that do are counted" with scenarios {
  with_card_list(["09/1 1/16  # old card\n1/3 5/3\n"], "1/3 2/3\n1/16 9/1\n9/2 2/2\n", () => {
    expect run_command(with_cards) == CommandResult {
      stdout: "disconnect 2/2 9/2\ndisconnect 1/3 2/3\nconnect 1/3 5/3\n",
      stderr: "xconnect: keeping 1 connection with a slot that's not listed\n",
    }

    expect run_command(with_cards) == CommandResult {
      stderr: "xconnect: keeping 2 connections with a slot that's not listed\n"
        + "xconnect: no connections changed\n",
    }
  })
}

test "I get the same commands as with no card list, or none if a connect wouldn't be listed" (
  old_pairs: List<(SlotNumber, SlotNumber)>,
  new_pairs: List<(SlotNumber, SlotNumber)>,
  listed: List<SlotNumber>,
) with scenarios {
  (old_text, _) = model_table(old_pairs)
  (_, new_ends) = model_table(new_pairs)
  var cards = "7 1\n"
  for card in 0..2 {
    timeslots = listed.filter(slot => slot % 2 == card).map(slot => "{slot / 2}")
    if not timeslots.is_empty() { cards.add("{card} {timeslots.join(",")}\n") }
  }

  names = listed.map(slot => "{slot % 2}/{slot / 2}")
  with_saves([rewritten(new_ends), rewritten(new_ends)], old_text, () => {
    write_file("cards.txt", cards)
    unchecked = run_command("node.xc")
    checked = run_command(with_cards)
    connects = unchecked.stdout.lines().filter_map(line => line.strip_prefix("connect "))
    if connects.all(slots => slots.words().all(slot => names.has(slot))) {
      expect checked.exit_code == 0 and checked.stdout == unchecked.stdout
      count = new_ends.count((from, to) => from < to and not (names.has(from) and names.has(to)))
      expect checked.stderr.contains("not listed") == (count > 0)
      expect count == 0 or checked.stderr.contains("keeping {count} ")
    } else {
      expect checked.exit_code == 1 and checked.stdout == ""
      expect not checked.stderr.contains("not listed")
    }
  })
}

// The main job and the options, on a simulated machine. end_to_end/ has a file for each other
// topic.
import server/scenarios { CommandResult, read_file, run_command, write_file }
import ./end_to_end/helpers { SlotNumber, fake_editor, model_table, node, shown, with_saves }

test "an edit prints its commands" with scenarios {
  with_saves(["2/1 1/1\n1/2 2/3\n1/3 2/2\n"], () => {
    expect run_command("node.xc") == CommandResult {
      stdout: "disconnect 1/2 2/2\ndisconnect 1/3 2/3\nconnect 1/3 2/2\nconnect 1/2 2/3\n",
    }

    expect shown(1) == node
    expect shown(2) is none
    expect read_file("node.xc") == node
  })
}

test "README.md's example runs as shown" with scenarios {
  saves = ["1/1 2/1  # bank\n1/2 2/3\n1/3 2/3\n", "1/1 2/1  # bank\n1/2 2/3\n1/3 2/2\n"]
  with_saves([saves[0], saves[1]], "1/1 2/1  # bank\n1/2 2/2\n1/3 2/3\n", () => {
    expect run_command("node.xc --save new.xc --editor vi") == CommandResult {
      stdout: "disconnect 1/2 2/2\ndisconnect 1/3 2/3\nconnect 1/3 2/2\nconnect 1/2 2/3\n",
    }

    expect read_file("new.xc") == saves[1]
    expect read_file("shown-2") == """
      #>> NOT ACCEPTED: 2 errors, starting on line 6. To give up, quit with no change.  #>> Started from table egplicfaomkhjnfnllpmmfamvtwyyuzttyyv
      #>> Write one connection on each line, as two slots: CARD/TIMESLOT CARD/TIMESLOT
      #>> Save and quit to check the table. To cancel, delete everything and save.
      #>> # starts a comment, which is kept. Text after #>> is the tool's, and isn't.
      1/1 2/1  # bank
      1/2 2/3  #>> ERROR: slot 2/3 is also used on line 7
      1/3 2/3  #>> ERROR: slot 2/3 is also used on line 6

      """
  })
}

test "closing the editor with no change prints no commands" with scenarios {
  with_saves([], () => {
    expect run_command("node.xc") == CommandResult { stderr: "xconnect: no connections changed\n" }
  })
}

test "a missing draft or a wrong option is refused before any editing" with scenarios {
  with_saves([], () => {
    outcome = run_command(each("node.xc --resume missing.xc", "node.xc --unknown", ""))
    expect outcome.exit_code == 2 and outcome.stdout == "" and shown(1) is none
  })
}

test "with no editor set, it says how to set one" with scenarios {
  scenarios.run(main, autostart: false, files: [("node.xc", node.bytes)], () => {
    expect run_command("node.xc") == CommandResult {
      exit_code: 2,
      stderr: "xconnect: set VISUAL or EDITOR to your editor, as in EDITOR=vi\n",
    }
  })
}

test "--editor needs no VISUAL or EDITOR, and can't be blank" with scenarios {
  files = [("node.xc", node.bytes)]
  scenarios.run(main, autostart: false, files: files, other_programs: fake_editor, () => {
    refused = run_command("node.xc --editor {each("''", "' '")}")
    expect refused.exit_code == 2 and refused.stderr.contains("--editor: can't be blank")
    expect shown(1) is none

    write_file("save-1", node + "1/4 2/4\n")
    expect run_command("node.xc --editor fake") == CommandResult { stdout: "connect 1/4 2/4\n" }
  })
}

// This model shares nothing with the claims, so it would show a mistake in them too.
test "pasting the printed text into a model of the node gives the table that was typed" (
  old_pairs: List<(SlotNumber, SlotNumber)>,
  new_pairs: List<(SlotNumber, SlotNumber)>,
) with scenarios {
  (old_text, old_ends) = model_table(old_pairs)
  (new_text, new_ends) = model_table(new_pairs)
  with_saves([new_text], old_text, () => {
    outcome = run_command("node.xc")
    expect outcome.exit_code == 0

    var far_ends = copy old_ends
    for line in outcome.stdout.lines() {
      [action, from, to] = line.words().list() else panic("not a command: {line}")
      expect old_ends.get(from) != new_ends.get(from)
      if action == "connect" {
        expect not far_ends.has(from) and not far_ends.has(to)
        far_ends[from] = to
        far_ends[to] = from
      } else {
        expect action == "disconnect"
        expect far_ends.swap_remove(from) == to and far_ends.swap_remove(to) == from
      }
    }

    expect far_ends == new_ends
  })
}

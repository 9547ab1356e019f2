// A save that has errors is marked and reopened, until it's mended or the technician gives up.
import server/scenarios { CommandResult, read_file, read_file_bytes, run_command, write_file }
import ./helpers { as_shown, node, run_leaving_draft, shown, with_saves }

const hidden = "  #>> ERROR: there's a connection behind #>>: move it to its own line, or delete it"

const stray_return = "  #>> ERROR: there's a carriage return in the middle of this line\n"

const latin_1 = concat(["1/4 2/4 # Z", [0xfc], "rich"])
const not_utf8 = "  #>> ERROR: this line isn't UTF-8: save the file as UTF-8\n"

// What an editor saves if it's told to end lines with CR alone, and nothing else is changed.
fn with_returns(text: [u8]) -> List<u8> { as_shown(text).replace("\n", "\r") }

test "the table is reopened with its errors marked until it's consistent" with scenarios {
  with_saves(["1/1 2/1\n1/2 2/1\n", "1/1 2/1\n1/2 2\n", "1/1 2/1\n1/2 2/4\n"], () => {
    expect run_command("node.xc")
      == CommandResult { stdout: "disconnect 1/3 2/3\ndisconnect 1/2 2/2\nconnect 1/2 2/4\n" }
    expect shown(2) == """
      1/1 2/1  #>> ERROR: slot 2/1 is also used on line 6
      1/2 2/1  #>> ERROR: slot 2/1 is also used on line 5

      """
    expect shown(3)
      == "1/1 2/1\n1/2 2  #>> ERROR: \"2\" isn't a slot: write CARD/TIMESLOT, as in 1/3\n"
    expect shown(4) is none
  })
}

test "closing the editor with the errors unchanged gives up" with scenarios {
  with_saves(["1/1 2/1\n1/2 2/1\n"], () => {
    (result, draft) = run_leaving_draft("node.xc")
    expect result == CommandResult {
      exit_code: 1,
      stderr: "xconnect: no commands: the table was closed with its errors unchanged\n",
    }

    expect read_file(draft) == read_file("shown-2")

    expect shown(2) is not none and shown(3) is none
  })
}

test "a line that's joined onto the header is marked, and stays until it's moved" with scenarios {
  current = "1/1 2/1  # bank\n1/2 2/2\n1/3 2/3\n"
  joined = as_shown(current).replace("\n1/1 ", " 1/1 ")
  with_saves([joined, current.replace("2/3", "2/4")], current, () => {
    expect run_command("node.xc")
      == CommandResult { stdout: "disconnect 1/3 2/3\nconnect 1/3 2/4\n" }
    expect shown(2) == "#>> is the tool's, and isn't. 1/1 2/1  # bank{hidden}\n1/2 2/2\n1/3 2/3\n"
  })
}

test "a line that's joined onto an error mark gets no commands, and is kept" with scenarios {
  joined = "1/2 2/2  #>> ERROR: slot 2/2 is also used on line 51/3 2/3"
  with_saves(["1/1 2/1  # bank\n{joined}\n"], () => {
    (result, draft) = run_leaving_draft("node.xc")
    expect result == CommandResult {
      exit_code: 1,
      stderr: "xconnect: no commands: the table was closed with its errors unchanged\n",
    }

    expect shown(2) == "1/1 2/1  # bank\n{joined}{hidden}\n"
    expect read_file(draft) == read_file("shown-2")
  })
}

test "the example in a mark isn't a hidden connection, and nor is one behind a plain #"
    with scenarios {
  marked = "1/4 2/4  #>> ERROR: expected two slots, as in 1/3 2/7\n"
  with_saves([node.replace("1/2", "# 1/2") + marked], () => {
    expect run_command("node.xc")
      == CommandResult { stdout: "disconnect 1/2 2/2\nconnect 1/4 2/4\n" }
  })
}

test "an editor that always joins the same two lines isn't reopened forever" with scenarios {
  once = as_shown("1/1 2/1\n").replace("isn't.\n", "isn't. ")
  twice = as_shown(once).replace("isn't.\n", "isn't. ")
  with_saves([once, twice], () => {
    expect run_command("node.xc").exit_code == 1 and shown(3) is none
  })
}

test "lines that end with CR alone are marked, and not taken for an empty table" with scenarios {
  with_saves([with_returns(node), node], () => {
    expect run_command("node.xc") == CommandResult { stderr: "xconnect: no connections changed\n" }
    expect shown(2) == "\r# node 7\r1/1 2/1  # bank\r1/2 2/2\r1/3 2/3{stray_return}"
  })
}

test "an editor that always ends lines with CR alone isn't reopened forever" with scenarios {
  with_saves([with_returns(node), with_returns(with_returns(node))], () => {
    (result, draft) = run_leaving_draft("node.xc")
    expect result.exit_code == 1 and result.stdout == ""
    expect read_file(draft) == read_file("shown-2") and shown(3) is none
  })
}

test "a draft whose lines end with CR alone is marked too" with scenarios {
  with_saves([], () => {
    write_file("draft.xc", with_returns("1/1 2/1\n"))
    expect run_command("node.xc --resume draft.xc") == CommandResult {
      exit_code: 1,
      stderr: "xconnect: no commands: the table was closed with its errors unchanged\n",
    }

    expect shown(1) == "\r1/1 2/1{stray_return}"
  })
}

test "a line in Latin-1 is marked and reopened as it was, until it's saved as UTF-8"
    with scenarios {
  with_saves([latin_1, "1/4 2/4 # Zürich{not_utf8}"], "# no circuits\n", () => {
    expect run_command("node.xc --save new.xc") == CommandResult { stdout: "connect 1/4 2/4\n" }
    expect read_file_bytes("shown-2") is some(text) and text.ends_with(latin_1 + not_utf8)
    expect read_file("new.xc") == "1/4 2/4 # Zürich\n"
  })
}

test "a line that stays in Latin-1 is never accepted, and its draft resumes as it was"
    with scenarios {
  with_saves([latin_1], () => {
    (result, draft) = run_leaving_draft("node.xc --save new.xc")
    expect result.exit_code == 1 and result.stdout == "" and read_file("new.xc") is none
    expect run_command("node.xc --resume {draft}").exit_code == 1
    expect read_file_bytes("shown-3") is some(text) and text.ends_with(latin_1 + not_utf8)
  })
}

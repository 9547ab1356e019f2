// Writing the accepted table with --save.
import io
import server/scenarios {
  CommandResult, becomes_true, read_file, read_file_bytes, run_command, start_command, write_file,
}
import /src/main
import ./helpers { as_shown, node, run_leaving_draft, shown, with_saves }

// Adds a line that clashes, and mends it when it's marked. It exits with 1 if the disk fails it.
fn mending_editor(_name: Str) -> u8 {
  {
    file: Path = "{Env.get("APP_FILE") else panic("the editor is told its file in APP_FILE")}"
    text = io.read_text(file)
    is_marked = text.contains("ERROR")
    io.save(file, if is_marked { text.replace("1/4 2/3", "1/4 2/4") } else { text + "1/4 2/3\n" })
    0
  } catch _ {
    1
  }
}

test "--save writes what was typed, without the marks, for the next change to start from"
    with scenarios {
  with_saves(["#>> header\n2/1 1/1  # bank\n1/2 2/4  #>> ERROR: old\n", "1/1 2/1\n"], () => {
    expect run_command("node.xc --save new.xc")
      == CommandResult { stdout: "disconnect 1/3 2/3\ndisconnect 1/2 2/2\nconnect 1/2 2/4\n" }
    expect read_file("new.xc") == "2/1 1/1  # bank\n1/2 2/4\n"
    expect run_command("new.xc") == CommandResult { stdout: "disconnect 1/2 2/4\n" }
  })
}

test "--save refuses a file that exists, before any editing" with scenarios {
  with_saves(["1/1 2/1\n"], () => {
    expect run_command("node.xc --save node.xc") == CommandResult {
      exit_code: 2,
      stderr: "xconnect: node.xc already exists, and --save only writes a new file\n",
    }

    expect shown(1) is none
    expect read_file("node.xc") == node
  })
}

test "--save writes nothing if no table is accepted" with scenarios {
  with_saves([each("", "1/1 1/1\n")], () => {
    expect run_command("node.xc --save new.xc").exit_code == 1
    expect read_file("new.xc") is none
  })
}

test "if the new table can't be saved, there are no commands and the edits are kept"
    with scenarios {
  with_saves(["1/1 2/1\n"], () => {
    (result, draft) = run_leaving_draft("node.xc --save missing/new.xc")
    expect result.exit_code == 3 and result.stdout == ""
    expect result.stderr.starts_with("xconnect: no commands: the new table couldn't be saved: ")
    expect read_file_bytes(draft) == as_shown("1/1 2/1\n")
  })
}

test "of two runs that save to one name at once, only the one that saved prints" with scenarios {
  with_saves(["1/1 2/1\n1/2 2/2\n", "1/1 2/1\n1/3 2/3\n"], () => {
    // The second starts and finishes while the first one's editor is open.
    write_file("slow-1", "")
    first = start_command("node.xc --save new.xc")
    expect becomes_true(1s, () => shown(1) is not none)
    expect run_command("node.xc --save new.xc") == CommandResult { stdout: "disconnect 1/2 2/2\n" }

    expect first.wait_for_exit(1h) == 3
    expect first.stdout() == "" and first.stderr().contains("--resume")
    expect read_file("new.xc") == "1/1 2/1\n1/3 2/3\n"
  })
}

test "whatever fails, commands come only with the saved table, and TABLE is left alone"
    with scenarios {
  scenarios.run(
    main.main,
    autostart: false,
    settings: ["EDITOR=fake"],
    files: [("node.xc", node.bytes)],
    other_programs: mending_editor,
    () => {
      var outcome = CommandResult {}
      simulate(() => { outcome = run_command("node.xc --save new.xc") })

      edited = node + "1/4 2/4\n"
      expect read_file("node.xc") == node
      expect read_file("new.xc") is none or read_file("new.xc") == edited
      if outcome.exit_code == 0 or outcome.stdout != "" {
        expect outcome.stdout == "connect 1/4 2/4\n" and read_file("new.xc") == edited
      }
    },
  )
}

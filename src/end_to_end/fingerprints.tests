// How the fingerprint in a header stops edits that began from another table.
import server/scenarios { CommandResult, read_file, run_command, write_file }
import ./helpers {
  SlotNumber, as_shown, model_table, named_drafts, node, rewritten, run_during, run_leaving_draft,
  run_with, shown, with_saves,
}

// Its fingerprint has the older form, of 32 letters, and is that of `node`.
const draft_with_older_fingerprint = """
  #>> Edit the node's cross-connect table.  #>> Started from table egplicfaomkhjnfnllpmmfamfljppmko
  1/1 2/1  # bank
  1/2 2/2
  1/3 2/3
  1/4 2/4  # at 2am

  """

// Each way for a run to leave a draft.
type Leaving = giving_up | canceling | crashing | unicode_break | changed_table | failed_save

// Runs the tool so that it leaves a draft, and returns that with any fault mended.
fn leave_draft(leaving: Leaving) -> Text {
  write_file("add-1", match leaving {
    :giving_up | :canceling => "# mine\noops\n"
    :unicode_break => "# mine\u{2028}"
    :crashing | :changed_table | :failed_save => "# mine\n"
  })

  if leaving == :canceling { write_file("save-2", "") }
  if leaving == :crashing { write_file("crash-1", "") }

  outcome = run_during(1, "node.xc --save missing/new.xc", () => {
    if leaving == :changed_table { write_file("node.xc", "8/1 9/1\n") }
  })

  [draft] = named_drafts(outcome) else panic("the run leaves one draft: {outcome.stderr}")
  draft.utf8_lossy().replace("oops", "").replace("\u{2028}", "\n")
}

// What may be done to a draft while it's put aside.
type Handling = as_it_is | cr_lf | order_mark | joined_header | comment_above

fn handled(draft: Str, handling: Handling) -> Text {
  match handling {
    :as_it_is => draft
    :cr_lf => draft.replace("\n", "\r\n")
    :order_mark => "\u{feff}{draft}"
    :joined_header => draft.replace("\n#>>", " #>>")
    :comment_above => "# for Monday\n{draft}"
  }
}

table Key | text: Str {
  a       | "a"
  m       | "m"
  p       | "p"
  z       | "z"
  capital | "A"
  digit   | "2"
  dot     | "."
  space   | " "
}

// What may be done to a fingerprint, as by a search and replace or a slip of the hand.
type Alteration =
  | replace_all(Key, List<Key>)
  | overtype(at: u8, Key)
  | insert(at: u8, Key)
  | delete(at: u8, count: u8)
  | reverse

fn altered(letters: Str, alteration: Alteration) -> Text {
  (at, count, typed) = match alteration {
    :replace_all(key, keys) => return letters.replace(key.text, keys.map(by => by.text).join(""))
    :reverse => return letters.bytes.reversed().utf8_lossy()
    :overtype(at, key) => (at, 1, key.text)
    :insert(at, key) => (at, 0, key.text)
    :delete(at, count) => (at, count, "")
  }

  start = Int(at) % (letters.size + 1)
  letters[..start] + typed + letters[min(start + count, letters.size)..]
}

// A run of replacements can multiply the letters without end, so any that passes this is left out.
const max_altered_size = 2000

// Alters the fingerprint that ends the text's first line. Also returns whether it's unaltered.
fn with_altered_fingerprint(text: Str, alterations: [Alteration]) -> (Text, Bool) {
  original = text.lines()[0].words().last() else panic("the text has a header")
  var letters = "{original}"
  for alteration in alterations {
    changed = altered(letters, alteration)
    if changed.size <= max_altered_size { letters = changed }
  }

  (text.replace(original, letters), letters.words().first() == original)
}

test "a draft is refused once TABLE has changed, until its header is deleted" with scenarios {
  with_saves([], () => {
    write_file("add-1", "1/4 3/1\n")
    write_file("crash-1", "")
    (_, draft) = run_leaving_draft("node.xc")
    write_file("node.xc", node + "5/1 6/1\n")
    expect run_command("node.xc --resume {draft}") == CommandResult {
      exit_code: 2,
      stderr: "xconnect: either node.xc has changed since {draft} was begun, and resuming would "
        + "undo that, or the draft's fingerprint has been altered. "
        + "To use the draft anyway, bring it up to date and delete its header\n",
    }

    expect shown(2) is none
    text = read_file(draft) else panic("the draft is never removed")
    write_file(draft, (text.lines()[4..] + ["5/1 6/1"]).join("\n"))
    expect run_command("node.xc --resume {draft}") == CommandResult { stdout: "connect 1/4 3/1\n" }
  })
}

test "an old draft that's pasted into the editor, header and all, gets no commands" with scenarios {
  with_saves([], () => {
    expect run_command("node.xc").exit_code == 0
    old_draft = read_file("shown-1") else panic("the editor was opened")
    write_file("node.xc", node + "5/1 6/1\n")
    write_file("save-2", old_draft)
    (result, draft) = run_leaving_draft("node.xc")
    expect result == CommandResult {
      exit_code: 1,
      stderr: "xconnect: no commands: the editor saved the header of an old draft, "
        + "and TABLE has changed since that was begun\n",
    }

    expect read_file(draft) == old_draft
  })
}

test "a draft with TABLE's fingerprint is taken, whatever my own comments say" with scenarios {
  with_saves([], () => {
    comment = each("", "# Started from table 7 of the plan\n", "# Started from table  #>> a\n")
    write_file("draft.xc", draft_with_older_fingerprint + comment)
    expect run_command("node.xc --resume draft.xc") == CommandResult { stdout: "connect 1/4 2/4\n" }
  })
}

test "a draft with a 32-letter fingerprint is taken just if that's TABLE's, even pasted in"
    with scenarios {
  (is_pasted, is_out_of_date) = (each(false, true), each(false, true))
  with_saves([], if is_out_of_date { node + "5/1 6/1\n" } else { node }, () => {
    outcome = run_with(draft_with_older_fingerprint, if is_pasted { :save } else { :draft })
    if is_out_of_date {
      expect outcome.exit_code == (if is_pasted { 1 } else { 2 }) and outcome.stdout == ""
      expect outcome.stderr.contains(if is_pasted { "old draft" } else { "has changed" })
    } else {
      expect outcome == CommandResult { stdout: "connect 1/4 2/4\n" }
    }
  })
}

test "a draft from before headers had a record opens as it is" with scenarios {
  with_saves([], () => {
    write_file("draft.xc", "#>> Edit the node's cross-connect table.\n1/1 2/1\n1/2 2/2\n")
    expect run_command("node.xc --resume draft.xc")
      == CommandResult { stdout: "disconnect 1/3 2/3\n" }
  })
}

test "however a draft was left, it's taken just if TABLE has the connections that it began with" (
  old_pairs: List<(SlotNumber, SlotNumber)>,
  later_pairs: List<(SlotNumber, SlotNumber)>?,
  leaving: Leaving,
  handling: Handling,
  is_pasted: Bool,
) with scenarios {
  (old_text, old_ends) = model_table(old_pairs)
  (_, later_ends) = model_table(later_pairs else old_pairs)
  with_saves([], old_text, () => {
    draft = handled(leave_draft(leaving), handling)
    write_file("node.xc", rewritten(later_ends))
    round = if shown(2) is none { 2 } else { 3 }
    write_file(if is_pasted { "save-{round}" } else { "draft.xc" }, draft)

    outcome = run_command(if is_pasted { "node.xc" } else { "node.xc --resume draft.xc" })
    expect outcome.stdout == ""
    if later_ends == old_ends {
      expect outcome.exit_code == 0
    } else {
      expect outcome.exit_code == if is_pasted { 1 } else { 2 }
      expect outcome.stderr.contains("has changed")
    }
  })
}

test "a search and replace doesn't switch off a draft's fingerprint" with scenarios {
  with_saves([], node + "5/1 6/1\n", () => {
    write_file("draft.xc", draft_with_older_fingerprint.replace("am", "AM"))
    outcome = run_command("node.xc --resume draft.xc")
    expect outcome.exit_code == 2 and outcome.stdout == "" and shown(1) is none
    expect outcome.stderr.contains("bring it up to date and delete its header")
  })
}

test "a search and replace that hits the fingerprint doesn't stop a save" with scenarios {
  current = "1/1 2/1  # cut over at 2am\n1/2 2/2\n1/3 2/3\n"
  expect as_shown(current).lines()[0].contains("am")
  with_saves([as_shown(current).replace("am", "pm").replace("2/1", "3/1")], current, () => {
    expect run_command("node.xc")
      == CommandResult { stdout: "disconnect 1/1 2/1\nconnect 1/1 3/1\n" }
  })
}

test "whatever's done to its fingerprint, a draft is taken just if that's still TABLE's" (
  old_pairs: List<(SlotNumber, SlotNumber)>,
  later_pairs: List<(SlotNumber, SlotNumber)>?,
  alterations: List<Alteration>,
  handling: Handling,
) with scenarios {
  (old_text, old_ends) = model_table(old_pairs)
  (_, later_ends) = model_table(later_pairs else old_pairs)
  with_saves([], old_text, () => {
    (draft, is_unaltered) = with_altered_fingerprint(leave_draft(:crashing), alterations)
    write_file("draft.xc", handled(draft, handling))
    write_file("node.xc", rewritten(later_ends))

    outcome = run_command("node.xc --resume draft.xc")
    expect outcome.stdout == ""
    if is_unaltered and later_ends == old_ends {
      expect outcome.exit_code == 0
    } else {
      expect outcome.exit_code == 2 and shown(2) is none
      expect outcome.stderr.contains("bring it up to date and delete its header")
      expect outcome.stderr.contains(if later_ends == old_ends { "altered" } else { "has changed" })
    }
  })
}

test "whatever's done to the editor's own fingerprint, a save is stopped just by another table's" (
  pairs: List<(SlotNumber, SlotNumber)>,
  alterations: List<Alteration>,
  handling: Handling,
  has_old_header: Bool,
) with scenarios {
  (text, _) = model_table(pairs)
  with_saves([], text, () => {
    (saved, _) = with_altered_fingerprint(leave_draft(:crashing), alterations)
    old_header = if has_old_header { as_shown("") } else { [] }
    write_file("save-2", concat([handled(saved, handling), "8/1 9/1\n", old_header]))

    // Nothing can tell this from the whole fingerprint of an older draft.
    looks_older = saved.lines()[0].cut_text("from table").1?.words().first() is some(word)
      and word.size == 32
      and word.bytes.all(letter => 'a' <= letter <= 'p')

    outcome = run_command("node.xc")
    if has_old_header or looks_older {
      expect outcome.exit_code == 1 and outcome.stdout == ""
    } else {
      expect outcome == CommandResult { stdout: "connect 8/1 9/1\n" }
    }
  })
}

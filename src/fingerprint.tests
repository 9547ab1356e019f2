import ./table_text

fn of(text: Str) -> Fingerprint { Fingerprint(table_text.parse(text)) }

const older_record = "#>> Started from table dnioklgkioapkakihdcgcmdhkcfmeaic"

// The letters are from sha256sum, given the three connections in order, each on its own line, and
// then given the first 24 letters.
test "the records are those that drafts already have" {
  ours = of("2/3 1/10\n1/1 2/1  # bank\n01/02 2/2")
  expect ours.record() == "#>> Started from table dnioklgkioapkakihdcgcmdhxuxwyzswsxts"
  expect ours.is_exact_in(older_record) and not ours.is_contradicted_by(older_record)
}

test "a fingerprint is contradicted just by a record of another table" {
  (ours, theirs) = (of("1/1 2/1"), of(each("", "1/1 2/2", "1/1 2/1\n1/2 2/2")))
  expect not ours.is_contradicted_by(each([], ours.record(), ours.record() + ours.record()))
  expect ours.is_contradicted_by(concat([
    each([], ours.record()),
    each(theirs.record(), copy older_record.bytes),
    each("", "\r\n", " and more", "#>> a", "1/1 2/1"),
  ]))
}

test "a record that's partly deleted doesn't stop a save" {
  record = of("1/1 2/2").record()
  expect not of("1/1 2/1").is_contradicted_by(
    record[..each(0..record.size)] + each("", "\n#>> Write one connection on each line")
  )
}

test "a draft's fingerprint is found wherever its header has gone" {
  (ours, theirs) = (of("1/1 2/1"), of("1/1 2/2"))
  front = each("#>> ", "1/1 2/1  #>> a  #>> ", "#>> a ", "#>> a\r#>>", "#> ")
  behind = each("", "\r\n", " a", "#>> a", "1/1 2/1")
  expect ours.is_exact_in(concat([front, ours.record()[4..], behind]))
  expect not ours.is_exact_in(concat([front, theirs.record()[4..], behind]))
}

test "a draft is refused if any of its headers has lost some of its fingerprint" {
  ours = of("1/1 2/1")
  cut = ours.record()[..each("#>> Started from table".size..ours.record().size)]
  expect not ours.is_exact_in(concat([each([], ours.record()), cut, each("", "\n#>> Write")]))
}

test "the same words in a comment aren't a header" {
  (ours, theirs) = (of("1/1 2/1"), of("1/1 2/2"))
  expect ours.is_exact_in(each("# Started from table 7\n", "#>> a\r# Started from table\r"))
  expect ours.is_exact_in("# Started from table exports/node7-2026-12-01.xc\n")
  expect ours.is_exact_in(concat([ours.record(), "\n#", theirs.record()[3..]]))
}

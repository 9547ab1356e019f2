// Records in a worksheet's header which connections TABLE had when the editing began.
//
// Drafts keep this record, so a change to how it's worked out would have them all refused.
import sha256
import ./connections { Table }
import ./lines { has_no_break }
import ./marks { is_ascii_without_slash, marker }

const label = "Started from table"
const word_ends = ascii_set(" \t\r\n\u{c}#")
const line_ends = ascii_set("\r\n")
const digits = ascii_set("0123456789")

// These are the hex digits of half a SHA-256. They're written as the letters a to p, so that
// replacing a number all through the file leaves them alone.
const letter_count = 32

pub type Fingerprint { letters: List<u8> }
  claim are_letters(@letters)

// It depends on nothing but the table's connections, in whatever order they are.
pub fn Fingerprint.new(current: Table) -> Fingerprint {
  var listed = ""
  for connection in current.connections.sorted_by(connection => connection.low) {
    listed.add("{connection.low} {connection.high}\n")
  }

  var letters = List<u8>()
  for byte in sha256.sha256(listed)[..letter_count / 2] {
    letters.extend(['a' + byte / 16, 'a' + byte % 16])
  }

  Fingerprint { letters }
}

pub fn Fingerprint.record(self) -> List<u8> {
  claim has_no_break(result), is_ascii_without_slash(result)

  concat(["{marker} {label} ", @letters])
}

// Whether each fingerprint that a draft's header gives is this one, whole and unaltered.
pub fn Fingerprint.matches_draft(self, draft: [u8]) -> Bool {
  var recorded = recorded_in(draft)

  // If a replacement has hit the markers, only its long word tells the header from a comment.
  if recorded.is_empty() {
    recorded = words_after_label(draft).filter(word => word.size >= letter_count / 2)
  }

  recorded.all(word => word == @letters)
}

// Whether a text has no record of another table.
pub fn Fingerprint.agrees_with(self, text: [u8]) -> Bool {
  recorded_in(text).all(word => {
    recorded = word.first_items(letter_count)
    recorded == @letters or recorded.size < letter_count or not are_letters(recorded)
  })
}

// What the tool's text gives as fingerprints, wherever the header has been moved or joined to.
fn recorded_in(text: [u8]) -> List<[u8]> {
  text.split_bytes(marker)[1..].flat_map(rest => words_after_label(rest.cut_in(line_ends).0))
}

fn words_after_label(text: [u8]) -> List<[u8]> {
  text.split_bytes(label)[1..].map(rest => {
    (word, _) = rest.trim_start().cut_in(word_ends)

    // A connection that's been joined on isn't part of the word.
    if word.has('/') { word.cut_in(digits).0 } else { word }
  })
}

fn are_letters(text: [u8]) -> Bool { text.all(byte => 'a' <= byte <= 'p') }

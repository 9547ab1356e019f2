// Records in a worksheet's header which connections TABLE had when the editing began.
//
// A fingerprint is some hex digits of a SHA-256, written as the letters a to p, and then some check
// letters from s to z. Those tell another table's fingerprint from one that's been altered. It has
// no digits, so that replacing a number all through the file leaves it alone.
//
// Drafts keep this record, so a change to how it's worked out would have them all refused.
import sha256
import ./connections { Table }
import ./lines { has_no_break }
import ./marks { is_ascii_without_slash, marker }

const label = "Started from table"
const word_ends = ascii_set(" \t\r\n\u{c}#")
const line_ends = ascii_set("\r\n")
const digits = ascii_set("0123456789")

// Older drafts have more of the hash, and no check. Since there's less of it now, deleting letters
// can't turn a fingerprint into one of theirs.
const hash_size = 24
const check_size = 12
const older_size = 32

pub type Fingerprint { letters: List<u8>, older_letters: List<u8> }
  claim are_letters(@letters, 'z')

// It depends on nothing but the table's connections, in whatever order they are.
pub fn Fingerprint.new(current: Table) -> Fingerprint {
  var listed = ""
  for connection in current.connections.sorted_by(connection => connection.low) {
    listed.add("{connection.low} {connection.high}\n")
  }

  var hash = List<u8>()
  for byte in sha256.sha256(listed)[..older_size / 2] {
    hash.extend(['a' + byte / 16, 'a' + byte % 16])
  }

  Fingerprint { letters: with_check(hash.first_items(hash_size)), older_letters: hash }
}

fn with_check(hash: [u8]) -> List<u8> {
  concat([hash, sha256.sha256(hash)[..check_size].map(byte => 's' + byte % 8)])
}

pub fn Fingerprint.record(self) -> List<u8> {
  claim has_no_break(result), is_ascii_without_slash(result)

  concat(["{marker} {label} ", @letters])
}

// Whether each fingerprint that a draft's header gives is this one, whole and unaltered.
pub fn Fingerprint.matches_draft(self, draft: [u8]) -> Bool {
  var recorded = recorded_in(draft)

  // If a replacement has hit the markers, only a long run of letters tells a header from a comment.
  if recorded.is_empty() {
    recorded = words_after_label(draft).filter(word => {
      word.size >= hash_size and word.all(byte => byte.is_letter())
    })
  }

  recorded.all(word => @is_written_as(word))
}

// Whether a save has no other table's fingerprint. One that's been altered is taken to be this one,
// which the editor was opened with.
pub fn Fingerprint.agrees_with(self, save: [u8]) -> Bool {
  recorded_in(save).all(word => @is_written_as(word) or not is_whole(word))
}

fn Fingerprint.is_written_as(self, word: [u8]) -> Bool {
  word == @letters or word == @older_letters
}

fn is_whole(word: [u8]) -> Bool {
  word == with_check(word.first_items(hash_size))
    or (word.size == older_size and are_letters(word, 'p'))
}

// What the tool's text gives as fingerprints, wherever the header has been moved or joined to.
fn recorded_in(text: [u8]) -> List<[u8]> {
  text.split_bytes(marker)[1..].flat_map(rest => words_after_label(rest.cut_in(line_ends).0))
}

fn words_after_label(text: [u8]) -> List<[u8]> {
  text.split_bytes(label)[1..].map(rest => {
    (word, _) = rest.trim_start().cut_in(word_ends)

    // A connection that's been joined on isn't part of the word.
    if word.has('/') { word.cut_in(digits).0 } else { word }
  })
}

fn are_letters(text: [u8], last: u8) -> Bool { text.all(byte => 'a' <= byte <= last) }

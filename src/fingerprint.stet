// Records in a worksheet's header which connections TABLE had when the editing began.
//
// A fingerprint is some hex digits of a SHA-256, written as the letters a to p, and then some check
// letters from s to z. Those tell another table's fingerprint from one that's been altered. It has
// no digits, so that replacing a number all through the file leaves it alone.
//
// Drafts keep this record, so a change to how it's worked out would have them all refused.
import sha256
import ./connections { Table }
import ./lines { has_no_break }
import ./marks { is_ascii_without_slash, marker }

const label = "Started from table"
const word_ends = ascii_set(" \t\r\n\u{c}#")
const line_ends = ascii_set("\r\n")
const digits = ascii_set("0123456789")

const hash_size = 24
const check_size = 12

// Older drafts have this many letters of the hash, and no check. `hash_size` has to stay below it,
// or deleting some check letters could leave a word that passes for one of theirs.
const older_hash_size = 32

// Without its marker, a header is told from a comment by a word of at least this many letters.
const min_header_word_size = 24

// `hash` is the whole SHA-256, as letters. A header has just the start of it.
pub type Fingerprint { hash: List<u8> }
  claim are_letters(@hash, 'p')

// What a word in a header turns out to be.
type Reading = this_table | another_table | altered

// It depends on nothing but the table's connections, in whatever order they are.
pub fn Fingerprint.new(current: Table) -> Fingerprint {
  var listed = ""
  for connection in current.connections.sorted_by(connection => connection.low) {
    listed.add("{connection.low} {connection.high}\n")
  }

  var hash = List<u8>()
  for byte in sha256.sha256(listed) { hash.extend(['a' + byte / 16, 'a' + byte % 16]) }

  Fingerprint { hash }
}

pub fn Fingerprint.record(self) -> List<u8> {
  claim has_no_break(result), is_ascii_without_slash(result)

  concat(["{marker} {label} ", with_check(@hash.first_items(hash_size))])
}

fn with_check(hash: [u8]) -> List<u8> {
  concat([hash, sha256.sha256(hash)[..check_size].map(byte => 's' + byte % 8)])
}

// The strict test: whether each fingerprint that a draft's header gives is this one, unaltered.
pub fn Fingerprint.is_exact_in(self, draft: [u8]) -> Bool {
  var recorded = recorded_in(draft)

  // A replacement may have hit the markers.
  if recorded.is_empty() {
    recorded = words_after_label(draft).filter(word => {
      word.size >= min_header_word_size and word.all(byte => byte.is_letter())
    })
  }

  recorded.all(word => @reading_of(word) == :this_table)
}

// The lenient test: whether a save has another table's fingerprint. One that's been altered is
// taken to be this one, which the editor was opened with.
pub fn Fingerprint.is_contradicted_by(self, save: [u8]) -> Bool {
  recorded_in(save).any(word => @reading_of(word) == :another_table)
}

fn Fingerprint.reading_of(self, word: [u8]) -> Reading {
  hash = hash_in(word) else return :altered
  if @hash.starts_with(hash) { :this_table } else { :another_table }
}

// The letters of the hash that a fingerprint gives, or none if it's been altered.
fn hash_in(word: [u8]) -> [u8]? {
  if word.size == older_hash_size and are_letters(word, 'p') { return word }
  hash = word.first_items(hash_size)
  if word == with_check(hash) { hash } else { none }
}

// What the tool's text gives as fingerprints, wherever the header has been moved or joined to.
fn recorded_in(text: [u8]) -> List<[u8]> {
  text.split_bytes(marker)[1..].flat_map(rest => words_after_label(rest.cut_in(line_ends).0))
}

fn words_after_label(text: [u8]) -> List<[u8]> {
  text.split_bytes(label)[1..].map(rest => {
    (word, _) = rest.trim_start().cut_in(word_ends)

    // A connection that's been joined on isn't part of the word.
    if word.has('/') { word.cut_in(digits).0 } else { word }
  })
}

fn are_letters(text: [u8], last: u8) -> Bool { text.all(byte => 'a' <= byte <= last) }

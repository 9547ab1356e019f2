// Records in a worksheet's header which connections TABLE had when the editing began.
//
// Drafts keep this record, so a change to how it's worked out would have them all refused.
import sha256
import ./connections { Table }
import ./lines { has_no_break }
import ./marks { is_ascii_without_slash, marker }

const label = "{marker} Started from table "

// These are the hex digits of half a SHA-256. They're written as the letters a to p, so that
// replacing a number all through the file leaves them alone.
const letter_count = 32

pub type Fingerprint { letters: List<u8> }
  claim are_letters(@letters)

// It depends on nothing but the table's connections, in whatever order they are.
pub fn Fingerprint.new(current: Table) -> Fingerprint {
  var listed = ""
  for connection in current.connections.sorted_by(connection => connection.low) {
    listed.add("{connection.low} {connection.high}\n")
  }

  var letters = List<u8>()
  for byte in sha256.sha256(listed)[..letter_count / 2] {
    letters.extend(['a' + byte / 16, 'a' + byte % 16])
  }

  Fingerprint { letters }
}

pub fn Fingerprint.record(self) -> List<u8> {
  claim has_no_break(result), is_ascii_without_slash(result)

  concat([label, @letters])
}

// Whether a text has no record of another table, wherever its header has been moved or joined to.
pub fn Fingerprint.agrees_with(self, text: [u8]) -> Bool {
  text.split_bytes(label)[1..].all(rest => {
    recorded = rest.first_items(letter_count)
    recorded == @letters or recorded.size < letter_count or not are_letters(recorded)
  })
}

fn are_letters(text: [u8]) -> Bool { text.all(byte => 'a' <= byte <= 'p') }

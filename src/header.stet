// Finds our columns in the first row of a CSV, and rewrites that row for the CSV reader, which only
// knows a heading that's spelled exactly.
import csv
import ./units

pub type Header {
  found: Set<Text> = Set(),            // Those of our headings that it has.
  numberings: List<csv.Change> = [],   // One for each extra column whose heading is repeated.
  respellings: List<csv.Change> = [],  // One for each of our headings that isn't written plainly.
}

// Fails if two columns match the same one of `ours`.
pub fn Header.read(text: Str, ours: [Text]) -> Header {
  var header = Header {}, rows = csv.reader(text, ','), extras = Set<Text>()
  if not rows.next() { return header }
  for column, heading in rows.row {
    plain = plain_heading(heading)
    if not ours.has(plain) {
      var name = copy heading
      while not extras.add(name.trim()) { name.add(" (column {column + 1})") }
      if name != heading { header.numberings.push(:set(rows.row_number, column, name)) }
    } else if not header.found.add(plain) {
      fail csv.RecordError {
        column: plain,
        line: rows.line,
        message: "two columns have this heading",
      }
    } else if plain != heading {
      header.respellings.push(:set(rows.row_number, column, plain))
    }
  }

  header
}

pub fn Header.has(self, name: Str) -> Bool { @found.has(name) }

// The CSV reader refuses a heading that's repeated, so an extra column's gets its number added.
pub fn Header.with_extras_numbered(self, text: Str) -> Text { with_changes(text, @numberings) }

// Without this, an optional column under another spelling would be taken for a missing one.
pub fn Header.with_ours_plain(self, text: Str) -> Text { with_changes(text, @respellings) }

fn with_changes(text: Str, changes: [csv.Change]) -> Text {
  if changes.is_empty() { return text }
  csv.with_changes(text, csv.Writer.for_programs(','), changes) catch csv.MissingRow(_) {
    panic("the header was read from this text")
  }
}

// A heading is matched as a name is, and despite look-alike letters.
fn plain_heading(heading: Str) -> Text {
  var latin = ""
  for letter in heading.chars { latin.push_char(latin_twin(letter)) }
  units.plain_name(latin)
}

// The Cyrillic and Greek letters that look just like those of our headings.
table latin_twin(letter: Char) -> Char {
  '\u{430}' or '\u{410}' or '\u{391}' => 'a'
  '\u{441}' or '\u{421}'              => 'c'
  '\u{501}'                           => 'd'
  '\u{435}' or '\u{415}' or '\u{395}' => 'e'
  '\u{456}' or '\u{406}' or '\u{399}' => 'i'
  '\u{41c}' or '\u{39c}'              => 'm'
  '\u{39d}'                           => 'n'
  '\u{43e}' or '\u{41e}' or '\u{3bf}' or '\u{39f}' => 'o'
  '\u{440}' or '\u{420}' or '\u{3a1}' => 'p'
  '\u{51b}'                           => 'q'
  '\u{422}' or '\u{3a4}'              => 't'
  '\u{443}' or '\u{423}' or '\u{3a5}' => 'y'
  else                                => letter
}

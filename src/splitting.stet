// Splits a sheet's text into rows of cells. spreadsheet.stet says what those mean.
import csv
import unicode

pub table Separator | character: csv.Separator {
  tab               | '\t'
  comma             | ','
}

// A row takes more than one line if a quoted cell has a line break.
pub data SplitRow {
  first_line: Int,
  last_line: Int,
  cells: List<Text>?,   // trimmed, or none if a quote is out of place
  may_be_joined: Bool,  // from several rows, by stray quotes
}

// The other functions here take this text. A note's line breaks are then the same from a file as
// from the form.
pub fn plain_text(given: Str) -> Text {
  (given.strip_prefix("\u{feff}") else given).replace("\r\n", "\n")
}

// This goes by the heading line, which is the first that isn't an empty row.
pub fn separator_of(text: Str) -> Separator {
  for line in text.split('\n') {
    if has_content(line) {
      return if line.has('\t') { :tab } else { :comma }
    }
  }

  :comma
}

fn has_content(line: Str) -> Bool {
  for character in line.chars {
    if not character.is_space() and character is not ',' | '"' { return true }
  }

  false
}

// Returns the first `most` rows that aren't empty.
pub fn rows(text: Str, separator: Separator, most: Int) -> List<SplitRow> {
  lines = text.split('\n').list()
  var found = List<SplitRow>(), done = 0
  while done < lines.size and found.size < most {
    row = row_at(lines, done, separator)
    done = row.last_line
    if not row.is_empty() { found.push(row) }
  }

  found
}

// Rows that are joined may leave nothing to see once they're trimmed, but still have to be
// reported.
fn SplitRow.is_empty(self) -> Bool {
  not @may_be_joined and @cells?.all(it => it.is_empty()) == true
}

fn row_at(lines: [Str], at: Size, separator: Separator) -> SplitRow {
  (written, line_count) = parse_first_row(lines[at..], separator)
  SplitRow {
    first_line: at + 1,
    last_line: at + line_count,
    cells: written.map(cells => cells.map(it => Text(unicode.trim(it)))),
    may_be_joined: written?.any(it => spans_rows(it, separator)) == true,
  }
}

// Whether this could be all that lies between two stray quotes, such as ditto marks, in different
// rows. It mustn't have been trimmed, since that may take off the line break or the tab.
fn spans_rows(cell: Str, separator: Separator) -> Bool {
  (cell.has('\n') or cell.has('\r')) and cell.has(separator.character)
}

// Returns the cells as they're written, and how many lines they take. A row that can't be split
// takes only one, so that a quote that's left open doesn't hide the rows after it.
fn parse_first_row(lines: [Str], separator: Separator) -> (List<Text>?, Size) {
  var reader = csv.line_reader_with(csv.Options {
    separator: separator.character,

    // Spreadsheets copy a name such as Mike "Clips" Jones with its quotes as they are.
    leniency: csv.Leniency { quotes: :allow_stray, trim_around_quotes: true },
  })

  for at, line in lines {
    match reader.add_line("{line}\n") {
      :row => return (reader.row, at + 1)
      :need_input if reader.is_mid_row() => {}
      :need_input => return (List<Text>(), 1)
      :invalid(_) => break
    }
  }

  (none, 1)
}

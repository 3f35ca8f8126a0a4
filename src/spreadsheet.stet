// Splits what a coordinator pasted, or a file that they chose, into cells under headings.
import csv
import unicode

const max_barbers = 1000

pub table Heading | title: Str {
  barber_name     | "Name"
  phone           | "Phone"
  email           | "Email"
  rest_days       | "Rest days"
  note            | "Note"
  last_asked      | "Last asked"
  asked           | "Asked"
  came            | "Came"
}

pub data Problem { line: Int, message: Text }

// One barber's row, which starts on `line`. Blank cells are left out, and the rest are trimmed.
pub data Cells { line: Int, under: Map<Heading, Text> }

pub data Sheet {
  rows: List<Cells> = [],
  problems: List<Problem> = [],
  warnings: List<Problem> = [],
}

pub fn read(text: Str) -> Sheet {
  (lines, separator) = split(text)
  first = lines.first() else return refused(1, "The sheet is empty.")
  titles = first.cells else return refused(first.number, bad_quotes)
  headings = titles.map(title => heading_for(title))
  var sheet = Sheet {}
  for line in lines {
    if line.may_be_joined { sheet.note_joined(line, separator) }
  }

  for at, title in titles {
    if title.is_empty() { continue }
    if headings[at] is none {
      sheet.note(first.number, "“{title}” isn't one of the headings.")
    } else if headings[..at].has(headings[at]) {
      sheet.note(first.number, "The heading “{title}” is repeated.")
    }
  }

  if not headings.has(some(Heading.barber_name)) {
    sheet.note(first.number, "There has to be a heading called Name.")
    return sheet
  }

  if lines.size == 1 {
    sheet.note(first.number, "There are no barbers under the headings.")
  }

  for count, line in lines[1..] {
    if count == max_barbers {
      sheet.note(
        line.number,
        "A sheet can have up to {max_barbers.with_commas()} barbers. Import the rest separately.",
      )
    } else {
      sheet.add_row(line, titles, headings)
    }
  }

  sheet
}

const bad_quotes = "A quote or a line break is out of place. Put quotes around the whole cell, and double any inside it."

fn refused(line: Int, message: Str) -> Sheet { Sheet { problems: [Problem { line, message }] } }

fn Sheet.note(edit self, line: Int, message: Str) { @problems.push(Problem { line, message }) }

// A note of several lines may well have a comma, but hardly a tab.
fn Sheet.note_joined(edit self, line: Line, separator: csv.Separator) {
  has_tabs = separator == '\t'
  name = if has_tabs { "tab" } else { "comma" }
  edit remarks = if has_tabs { @problems } else { @warnings }
  remarks.push(Problem {
    line: line.number,
    message: "A quoted cell holds a line break and a {name}, so a stray quote may have joined rows. This row ends on line {line.last}.",
  })
}

fn heading_for(title: Str) -> Heading? {
  plain = unicode.words(title).join(" ")
  Heading.all.first_where(it => it.title.equals_no_case_ascii(plain))
}

fn Sheet.add_row(edit self, line: Line, titles: [Text], headings: [Heading?]) {
  cells = line.cells else return @note(line.number, bad_quotes)
  var under = Map<Heading, Text>()
  for at, cell in cells {
    if cell.is_empty() { continue }
    if at >= titles.size or titles[at].is_empty() {
      @note(line.number, "“{cell}” has no heading. If a cell has a comma, put quotes around it.")
    } else if headings[at] is some(heading) {
      under[heading] = cell
    }
  }

  @rows.push(Cells { line: line.number, under })
}

// A row, which runs from line `number` to line `last`. `cells` is none if it can't be split.
data Line { number: Int, last: Int, cells: List<Text>?, may_be_joined: Bool }

// Leaves out empty rows, and stops at the first that's over the limit.
fn split(text: Str) -> (List<Line>, csv.Separator) {
  // A note's line breaks are then the same from a file as from the form.
  plain = (text.strip_prefix("\u{feff}") else text).replace("\r\n", "\n")
  texts = plain.split('\n').list()
  options = csv.Options {
    separator: if (texts.first_where(has_content) else "").has('\t') { '\t' } else { ',' },

    // Spreadsheets copy a name such as Mike "Clips" Jones with its quotes as they are.
    leniency: csv.Leniency { quotes: :allow_stray, trim_around_quotes: true },
  }

  var lines = List<Line>(), at = 0
  while at < texts.size and lines.size <= 1 + max_barbers {
    (written, size) = first_row(texts[at..], options)
    may_be_joined = written?.any(it => spans_rows(it, options.separator)) == true
    cells = written.map(row => row.map(it => Text(unicode.trim(it))))
    if may_be_joined or cells is none or cells?.any(it => not it.is_empty()) == true {
      lines.push(Line { number: at + 1, last: at + size, cells, may_be_joined })
    }

    at += size
  }

  (lines, options.separator)
}

// Whether this could be all that lies between two stray quotes, such as ditto marks, in different
// rows. It mustn't have been trimmed, since that may take off the line break or the tab.
fn spans_rows(cell: Str, separator: csv.Separator) -> Bool {
  (cell.has('\n') or cell.has('\r')) and cell.has(separator)
}

// Returns the cells untrimmed, and how many lines they take. A row that can't be split takes only
// one, so that a quote that's left open doesn't hide the rows after it.
fn first_row(texts: [Str], options: csv.Options) -> (List<Text>?, Size) {
  var reader = csv.line_reader_with(options)
  for at, text in texts {
    match reader.add_line("{text}\n") {
      :row => return (reader.row, at + 1)
      :need_input if reader.is_mid_row() => {}
      :need_input => return (List<Text>(), 1)
      :invalid(_) => break
    }
  }

  (none, 1)
}

fn has_content(line: Str) -> Bool {
  for character in line.chars {
    if not character.is_space() and character is not ',' | '"' { return true }
  }

  false
}

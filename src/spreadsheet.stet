// Reads what a coordinator pasted, or a file that they chose, as cells under headings.
import unicode
import ./splitting { Separator, SplitRow }

const max_barbers = 1000

pub table Heading | title: Str {
  barber_name     | "Name"
  phone           | "Phone"
  email           | "Email"
  rest_days       | "Rest days"
  note            | "Note"
  last_asked      | "Last asked"
  asked           | "Asked"
  came            | "Came"
}

// A problem or a warning, about the row that starts on `line`.
pub data Remark { line: Int, message: Text }

// One barber's row, which starts on `line`. Blank cells are left out, and the rest are trimmed.
pub data Cells { line: Int, under: Map<Heading, Text> }

pub data Sheet { rows: List<Cells> = [], problems: List<Remark> = [], warnings: List<Remark> = [] }

pub fn read(given: Str) -> Sheet {
  text = splitting.plain_text(given)
  separator = splitting.separator_of(text)

  // That's the headings, the barbers, and one more to tell whether there are too many.
  rows = splitting.rows(text, separator, most: 1 + max_barbers + 1)
  top = rows.first() else return refused(1, "The sheet is empty.")
  titles = top.cells else return refused(top.first_line, bad_quotes)
  columns = titles.map(title => Column { title, heading: heading_for(title) })

  var sheet = Sheet {}
  sheet.check_joins(rows, separator)
  sheet.check_headings(top.first_line, columns)
  if has_names(columns) {
    sheet.check_count(top.first_line, rows[1..])
    for row in rows[1..min(rows.size, 1 + max_barbers)] { sheet.add_row(row, columns) }
  }

  sheet
}

const bad_quotes = "A quote or a line break is out of place. Put quotes around the whole cell, and double any inside it."

fn refused(line: Int, message: Str) -> Sheet { Sheet { problems: [Remark { line, message }] } }

fn Sheet.add_problem(edit self, line: Int, message: Str) {
  @problems.push(Remark { line, message })
}

// `title` is what's written above it, which may be nothing, or not one of the headings.
data Column { title: Text, heading: Heading? }

fn heading_for(title: Str) -> Heading? {
  plain = unicode.words(title).join(" ")
  Heading.all.first_where(it => it.title.equals_no_case_ascii(plain))
}

fn has_names(columns: [Column]) -> Bool { columns.any(it => it.heading == :barber_name) }

fn Sheet.check_joins(edit self, rows: [SplitRow], separator: Separator) {
  // A barber's note of several lines may well have a comma, but hardly a tab.
  edit remarks = if separator is :tab { @problems } else { @warnings }
  for row in rows {
    if not row.may_be_joined { continue }
    remarks.push(Remark {
      line: row.first_line,
      message: "A quoted cell holds a line break and a {separator.name}, so a stray quote may have joined rows. This row ends on line {row.last_line}.",
    })
  }
}

fn Sheet.check_headings(edit self, line: Int, columns: [Column]) {
  for at, Column { title, heading } in columns {
    if title.is_empty() { continue }
    if heading is none {
      @add_problem(line, "“{title}” isn't one of the headings.")
    } else if columns[..at].any(it => it.heading == heading) {
      @add_problem(line, "The heading “{title}” is repeated.")
    }
  }

  if not has_names(columns) { @add_problem(line, "There has to be a heading called Name.") }
}

fn Sheet.check_count(edit self, heading_line: Int, barbers: [SplitRow]) {
  if barbers.is_empty() {
    @add_problem(heading_line, "There are no barbers under the headings.")
  }

  if barbers.get(max_barbers) is some(first_over) {
    @add_problem(
      first_over.first_line,
      "A sheet can have up to {max_barbers.with_commas()} barbers. Import the rest separately.",
    )
  }
}

fn Sheet.add_row(edit self, row: SplitRow, columns: [Column]) {
  line = row.first_line
  cells = row.cells else return @add_problem(line, bad_quotes)
  var under = Map<Heading, Text>()
  for at, cell in cells {
    if cell.is_empty() { continue }
    if at >= columns.size or columns[at].title.is_empty() {
      @add_problem(line, "“{cell}” has no heading. If a cell has a comma, put quotes around it.")
    } else if columns[at].heading is some(heading) {
      under[heading] = cell
    }
  }

  @rows.push(Cells { line, under })
}

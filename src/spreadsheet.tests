import csv
import random { Rng }
import ./helpers { pick }

// Gives each row as "2: Name=Malik Phone=555".
fn rows_of(text: Str) -> List<Text> {
  sheet = read(text)
  expect sheet.problems == []
  sheet.rows.map(row => "{row.line}: {row.under.map((it, cell) => "{it.title}={cell}").join(" ")}")
}

fn problems_of(text: Str) -> List<Text> { read(text).problems.map(it => "{it.line}: {it.message}") }

test "cells are separated by tabs just if the heading line has one" {
  expect rows_of("note\tNAME\n\tDiaz, Nina") == ["2: Name=Diaz, Nina"]
  expect rows_of("\t\nName,Note\nMalik,a\tb") == ["3: Name=Malik Note=a\tb"]
  expect rows_of("\n\t\t\nName\tNote\t\n\"Malik\"\t\t\n\t\"a\"") == ["4: Name=Malik", "5: Note=a"]
}

test "empty rows and spaces around cells are ignored, and every line is counted" {
  ending = each("\n", "\r\n")
  text = "\u{feff} Name , Rest  Days,Note,\n,,\n \"Diaz, Nina\" , 7\u{a0},\"One\n\nTwo\"\n\nTheo\n"
  expect rows_of(text.replace("\n", ending))
    == ["3: Name=Diaz, Nina Rest days=7 Note=One\n\nTwo", "7: Name=Theo"]
}

test "a quote inside a name is part of it" {
  name = each(`Mike "Clips" Jones`, `"Clips" Jones`, `Mike "Clips"`)
  expect rows_of("Name\tPhone\n{name}\t5") == ["2: Name={name} Phone=5"]
}

test "a heading can't be unknown or repeated, and Name is required" {
  expect problems_of("Name,Last called,NAME\nMalik")
    == ["1: “Last called” isn't one of the headings.", "1: The heading “NAME” is repeated."]
  expect problems_of("\nPhone\n555") == ["2: There has to be a heading called Name."]
  expect problems_of("Name\n,\n") == ["1: There are no barbers under the headings."]
  expect problems_of(each("", " \n,,")) == ["1: The sheet is empty."]
  expect problems_of("\"Name\nMalik") == ["1: {bad_quotes}"]
}

test "a value under no heading isn't dropped unseen" {
  expect read("Name,,Phone\nDiaz, Nina\nTheo,,5,6").problems.map(it => it.line) == [2, 3]
}

test "a quote that's never closed doesn't hide the rows after it" {
  sheet = read("Name,Note\nMalik,\"Mornings\nRosa,\nTheo,\"a, b\"\nNina,\"open")
  expect sheet.problems.map(it => it.line) == [2, 5]
  expect sheet.rows.map(it => it.line) == [3, 4]
}

// Gives the lines of the problems and then of the warnings that speak of joined rows, as "2-3".
fn joined_in(text: Str) -> (List<Text>, List<Text>) {
  sheet = read(text)
  (spans(sheet.problems), spans(sheet.warnings))
}

fn spans(remarks: [Remark]) -> List<Text> {
  remarks.filter_map(it => {
    last = try it.message.cut_text("may have joined rows. This row ends on line ").1
    some("{it.line}-{try last.strip_suffix(".")}")
  })
}

test "rows that may be joined are named once, even among the headings or with nothing in them" {
  (text, span): (Str, Text) = each(
    ("Name,Note\r\n\r\nRosa,\"\r\nTheo,\r\n\r\nNina,\"\r\nOmar,", "3-6"),
    ("Name,Note,Phone\nRosa,\"a,\nb\",\"c,\nd\"", "2-4"),
    ("Name,Note,Phone\nRosa,\"a,\nb\",\"c\nd\"", "2-4"),
    ("Name,\"Note\n,\"\nRosa,", "1-2"),
    ("Name,Note\n,\"\n,\"\nRosa,", "2-3"),
    ("Name,Note\nRosa,\"\rTheo,\"", "2-2"),
  )

  expect joined_in(text) == ([], [span])
  expect joined_in(text.replace(",", "\t")) == ([span], [])
}

test "a line break and a separator have to be in the same cell" {
  text = "Name,Note\n\"Diaz, Nina\",\"Fades\nText first\""
  expect joined_in(text.replace(",", each(",", "\t"))) == ([], [])
}

test "a sheet has up to 1,000 barbers, not counting empty rows" {
  count = each(1000, 1001, 1500)
  sheet = read("Name\n" + "Malik\n\n".repeat(count))
  expect sheet.rows.size == 1000
  expect sheet.problems.map(it => it.line) == if count == 1000 { [] } else { [2002] }
}

fn draw_cell(edit rng: Rng) -> Text {
  pieces = ["a", "é", " ", ",", "\t", "\"", "\n"]
  unicode.trim(List.filled_by(rng.below(5), _ => pick(edit rng, pieces)).join(""))
}

test "whatever a spreadsheet writes is read back, with the line that each row starts on" (
  seed: u64,
  has_tabs: Bool,
  has_cr: Bool,
) {
  var rng = random.new(seed), expected = List<Cells>(), joined = List<Text>()
  separator: csv.Separator = if has_tabs { '\t' } else { ',' }
  var writer = csv.Writer.for_programs(separator, line_ending: :lf)
  writer.write_row(["Note", "Name"])
  var text = writer.take_text()
  for _ in 0..5 {
    (note, name) = (draw_cell(edit rng), draw_cell(edit rng) + "z")
    var under = Map<Heading, Text>()
    if not note.is_empty() { under[:note] = note }
    under[:barber_name] = name
    line = text.lines().size + 1
    expected.push(Cells { line, under })
    writer.write_row([note, name])
    text.add(writer.take_text())
    if [note, name].any(it => it.has('\n') and it.has(separator)) {
      joined.push("{line}-{text.lines().size}")
    }
  }

  if has_cr { text = text.replace("\n", "\r\n") }
  sheet = read(text)
  expect sheet.rows == expected and sheet.problems.size + sheet.warnings.size == joined.size
  expect joined_in(text) == if has_tabs { (joined, []) } else { ([], joined) }
}

test "any text gives some rows or a problem" (text: Text) {
  sheet = read("{each("", "Name,Note\n")}{text}")
  expect sheet.rows.size + sheet.problems.size > 0
}

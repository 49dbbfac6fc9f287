// Past days as a CSV file, to and from a spreadsheet.
import csv
import time { Date }
import ./history { Day, Diners, Sold, max_diners }

const columns: List<Text> = ["date", "diners", "sold", "sold out"]

pub data BadCsv { message: Text }

pub fn write_days(days: [Day]) -> Text {
  var file = csv.Writer.for_people(',')
  file.write_row(columns)
  for day in days {
    file.write_row([
      "{day.date}",
      "{day.diners}",
      "{day.sold}",
      if day.sold_out { "yes" } else { "no" },
    ])
  }

  file.take_text()
}

// One bad row fails the whole file, since a forecast from part of it would look just as sure.
pub fn read_days(text: Str, today: Date) -> List<Day> fails BadCsv {
  read_rows(with_plain_lines(text), today) catch csv.ParseError(error) {
    fail BadCsv { message: "Line {error.line} can’t be read as CSV." }
  }
}

// Ends every line in LF, and empties those that are only spaces, so each keeps its number.
// csv.repair won't do, since it leaves a file alone if just some of its lines end in CR.
fn with_plain_lines(text: Str) -> Text {
  lines = text.replace("\r\n", "\n").replace("\r", "\n").lines()
  lines.map(line => if line.bytes.all(byte => byte == ' ') { "" } else { line }).join("\n")
}

fn read_rows(text: Str, today: Date) -> List<Day> {
  separator = csv.guess_separator(text)
  var row = csv.named_reader(text, separator)
  row.rename_columns(name => name.trim().lower_ascii().replace("_", " "))
  for name in columns {
    if not row.names.has(name) {
      fail BadCsv { message: "There’s no column called “{name}”." }
    }
  }

  var days = List<Day>(), dates = Set<Date>()
  while next_row(edit row, text, separator) {
    if row.row.all(cell => cell.is_blank()) { continue }
    day = read_day(row)
    if day.date > today { fail bad_row(row, "that day hasn’t happened yet") }
    if dates.has(day.date) { fail bad_row(row, "that date is in the file twice") }
    _ = dates.add(day.date)
    days.push(day)
  }

  days
}

// A named reader refuses a row with the wrong number of cells, but only a plain one can count them.
fn next_row(edit row: csv.Reader, text: Str, separator: csv.Separator) -> Bool {
  row.next() catch error {
    if error.kind != :wrong_cell_count { fail error }
    var plain = csv.reader(text, separator)
    while plain.next() and plain.row.size == row.names.size {}
    cells = plain.row.size.with_noun("cell", "cells")
    fail BadCsv { message: "Line {plain.line} has {cells}, but the heading has {row.names.size}." }
  }
}

fn read_day(row: csv.Reader) -> Day {
  date = Date.parse(cell_in(row, "date")) else fail bad_row(row, "write the date like 2027-01-31")
  diners = Diners.of(number_in(row, "diners"))
    else fail bad_row(row, "diners must be from 1 to {max_diners.with_commas()}")
  sold = number_in(row, "sold")
  if sold < 0 or sold > diners {
    fail bad_row(row, "sold must be from 0 to the number of diners")
  }

  sold_out = match cell_in(row, "sold out").lower_ascii() {
    "yes" | "y" | "true" | "1" => true
    "no" | "n" | "false" | "0" | "" => false
    else => fail bad_row(row, "sold out must be yes or no")
  }

  Day { date, diners, sold, sold_out }
}

fn cell_in(row: csv.Reader, column: Str) -> Text {
  row.get(column)?.trim() else panic("the columns were checked")
}

fn number_in(row: csv.Reader, column: Str) -> Int {
  whole_number(cell_in(row, column)) else fail bad_row(row, "{column} must be a whole number")
}

// Commas may group the digits in threes, as in 1,200. Any other may be a decimal comma or a slip.
fn whole_number(cell: Str) -> Int? {
  (first, rest) = cell.cut(',')
  groups = rest else return cell.to_int()
  if first.bytes.count(byte => byte.is_digit()) is not 1..=3 { return none }
  for group in groups.split(',') {
    if group.size != 3 { return none }
  }

  cell.replace(",", "").to_int()
}

fn bad_row(row: csv.Reader, problem: Str) -> BadCsv {
  BadCsv { message: "Line {row.line}: {problem}." }
}

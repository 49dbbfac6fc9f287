// Past days as a CSV file, to and from a spreadsheet.
import csv
import time { Date }
import ./history { Day, Diners, Sold, max_diners }

const columns: List<Text> = ["date", "diners", "sold", "sold out"]

pub data BadSheet { message: Text }

pub fn write_days(days: [Day]) -> Text {
  var sheet = csv.Writer.for_people(',')
  sheet.write_row(columns)
  for day in days {
    sheet.write_row([
      "{day.date}",
      "{day.diners}",
      "{day.sold}",
      if day.sold_out { "yes" } else { "no" },
    ])
  }

  sheet.take_text()
}

// One bad row fails the whole sheet, since a forecast from part of it would look just as sure.
pub fn read_days(text: Str, today: Date) -> List<Day> fails BadSheet {
  read_rows(text, today) catch csv.ParseError(error) {
    fail BadSheet { message: "Line {error.line} can’t be read as CSV." }
  }
}

fn read_rows(text: Str, today: Date) -> List<Day> {
  var row = csv.named_reader(text, csv.guess_separator(text))
  row.rename_columns(name => name.trim().lower_ascii().replace("_", " "))
  for name in columns {
    if not row.names.has(name) {
      fail BadSheet { message: "There’s no column called “{name}”." }
    }
  }

  var days = List<Day>(), dates = Set<Date>()
  while row.next() {
    if row.row.all(cell => cell.is_blank()) { continue }
    day = read_day(row)
    if day.date > today { fail bad_row(row, "that day hasn’t happened yet") }
    if dates.has(day.date) { fail bad_row(row, "that date is in the file twice") }
    _ = dates.add(day.date)
    days.push(day)
  }

  days
}

fn read_day(row: csv.Reader) -> Day {
  date = Date.parse(cell_in(row, "date")) else fail bad_row(row, "write the date like 2027-01-31")
  diners = Diners.of(number_in(row, "diners"))
    else fail bad_row(row, "diners must be from 1 to {max_diners.with_commas()}")
  sold = number_in(row, "sold")
  if sold < 0 or sold > diners {
    fail bad_row(row, "sold must be from 0 to the number of diners")
  }

  sold_out = match cell_in(row, "sold out").lower_ascii() {
    "yes" | "y" | "true" | "1" => true
    "no" | "n" | "false" | "0" | "" => false
    else => fail bad_row(row, "sold out must be yes or no")
  }

  Day { date, diners, sold, sold_out }
}

fn cell_in(row: csv.Reader, column: Str) -> Text {
  row.get(column)?.trim() else panic("the columns were checked")
}

fn number_in(row: csv.Reader, column: Str) -> Int {
  cell_in(row, column).to_int() else fail bad_row(row, "{column} must be a whole number")
}

fn bad_row(row: csv.Reader, problem: Str) -> BadSheet {
  BadSheet { message: "Line {row.line}: {problem}." }
}

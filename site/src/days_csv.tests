import ./helpers { date }

fn problem_with(rows: Str) -> Text? {
  _ = read_days("date,diners,sold,sold out\n{rows}", date(31)) catch problem {
    return problem.message
  }

  none
}

test "a day that's written reads back" (day: Day) {
  expect read_days(write_days([day]), day.date) == [day]
}

test "columns can be in any order and case, among others" {
  text = "Sold_Out;Note; Date ;Sold;Diners\nYES;rain;2020-01-02; 30 ;90\n;;;;\n"
  expect read_days(text, date(31)) == [Day { date: date(2), diners: 90, sold: 30, sold_out: true }]
}

test "a file has to say which days sold out" {
  expect read_days(each("", "date,diners,sold\n2020-01-02,90,30"), date(31)) fails BadCsv { .. }
}

test "a bad row is named by its line" {
  expect problem_with("2/1/20,90,30,no") == "Line 2: write the date like 2027-01-31."
  expect problem_with("2020-02-01,90,30,no") == "Line 2: that day hasn’t happened yet."
  expect problem_with("2020-01-02,0,0,no") == "Line 2: diners must be from 1 to 10,000."
  expect problem_with("2020-01-02,90,3.5,no") == "Line 2: sold must be a whole number."
  expect problem_with("2020-01-02,90,91,") == "Line 2: sold must be from 0 to the number of diners."
  expect problem_with("2020-01-02,90,30,nearly") == "Line 2: sold out must be yes or no."
  expect problem_with("2020-01-02,9,3,\n2020-01-02,9,4,")
    == "Line 3: that date is in the file twice."
  expect problem_with("2020-01-02,90") == "Line 2 has 2 cells, but the heading has 4."
  expect problem_with("2020-01-02,1,200,30,no") == "Line 2 has 5 cells, but the heading has 4."
  expect problem_with("2020-01-02,90,3\"0,no") == "Line 2 can’t be read as CSV."
}

test "a line's number counts those that are skipped, and those inside a cell" {
  text = " \rdate,diners,sold,sold out,note\r\r2020-01-02,9,3,no,\"rain\r \rall day\"\r,,,,\r"
  expect read_days("{text}2020-01-03,9,x,no,", date(31)) fails BadCsv {
    message: "Line 8: sold must be a whole number.",
  }

  expect read_days("{text}2020-01-03,9,3,\"no\r\"", date(31)) fails BadCsv {
    message: "Line 8 has 4 cells, but the heading has 5.",
  }
}

test "a grouped number still has to be whole, and in range" {
  expect problem_with(`2020-01-02,"1,000,000",3,no`) == "Line 2: diners must be from 1 to 10,000."
  expect problem_with(`2020-01-02,"-1,200",3,no`) == "Line 2: diners must be from 1 to 10,000."
  for cell in ["1,200.5", "1,2.0", "1,-20", "-,200", "1, 200", "1,20,000"] {
    expect problem_with("2020-01-02,\"{cell}\",3,no") == "Line 2: diners must be a whole number."
  }
}

test "a day can be marked as sold out in the ways that spreadsheets write it" {
  yes = ["yes", "Y", "TRUE", "1"]
  mark = each("yes", "Y", "TRUE", "1", "no", "N", "FALSE", "0", "")
  days = read_days("date,diners,sold,sold out\n2020-01-02,90,30,{mark}", date(31))
  expect days.map(day => day.sold_out) == [yes.has(mark)]
}

table Ending | text: Str {
  lf         | "\n"
  crlf       | "\r\n"
  cr         | "\r"
}

table Separator | text: Str {
  comma         | ","
  semicolon     | ";"
  tab           | "\t"
}

type Spaces = Int where 0 <= it <= 3
type Cells = Int where 1 <= it <= 7

// How a line is written, and the lines of spaces that come before it.
data Layout { skipped: List<Spaces>, ending: Ending, is_grouped: Bool }

fn lines_for(cells: [Text], separator: Separator, layout: Layout) -> Text {
  // An empty line can't end in LF here, since after a CR those two would be one ending.
  gap = layout.skipped.map(
    spaces => " ".repeat(spaces) + if spaces == 0 { "\r\n" } else { layout.ending.text }
  )
  gap.join("") + cells.join(separator.text) + layout.ending.text
}

fn cells_for(day: Day, separator: Separator, layout: Layout) -> List<Text> {
  quote = if separator == :comma { "\"" } else { "" }
  numbers = [Int(day.diners), Int(day.sold)].map(number => {
    if layout.is_grouped { "{quote}{number.with_commas()}{quote}" } else { "{number}" }
  })

  ["{day.date}", numbers[0], numbers[1], if day.sold_out { "yes" } else { "no" }]
}

test "however a file is laid out, it gives every day, or names the row with the wrong cells" (
  separator: Separator,
  heading: Layout,
  rows: List<(Day, Layout)>,
  last: (Day, Layout),
  last_cells: Cells,
) {
  var text = lines_for(columns, separator, heading), lines = heading.skipped.size + 1
  var days = List<Day>()
  for at, (drawn, layout) in rows + [last] {
    day = Day { ..drawn, date: date(at + 1) }
    var cells = cells_for(day, separator, layout)
    if at == rows.size { cells = (cells + ["", "rain", ""])[..last_cells].list() }
    text.add(lines_for(cells, separator, layout))
    lines += layout.skipped.size + 1
    days.push(day)
  }

  today = date(days.size)
  if last_cells == 4 {
    expect read_days(text, today) == days
  } else {
    message = "Line {lines} has {last_cells.with_noun("cell", "cells")}, but the heading has 4."
    expect read_days(text, today) fails BadCsv { message }
  }
}

test "of all the places for commas in a number, only the one before the hundreds is accepted" {
  digits = each("7", "70", "700", "7000", "10000")
  var cell = "", commas = List<Int>()
  for at in 0..=digits.size {
    for _ in 0..each(0..3) {
      cell.add(",")
      commas.push(digits.size - at)
    }

    if at < digits.size { cell.add(digits[at..at + 1]) }
  }

  row = "2020-01-02,10000,\"{cell}\",no"
  if commas.is_empty() or (commas == [3] and digits.size > 3) {
    expect read_days("date,diners,sold,sold out\n{row}", date(31)).map(day => "{day.sold}")
      == [digits]
  } else {
    expect problem_with(row) == "Line 2: sold must be a whole number."
  }
}

import ./helpers { date }

fn problem_with(rows: Str) -> Text? {
  _ = read_days("date,diners,sold,sold out\n{rows}", date(31)) catch problem {
    return problem.message
  }

  none
}

test "a day that's written reads back" (day: Day) {
  expect read_days(write_days([day]), day.date) == [day]
}

test "columns can be in any order and case, among others" {
  text = "Sold_Out;Note; Date ;Sold;Diners\nYES;rain;2020-01-02; 30 ;90\n;;;;\n"
  expect read_days(text, date(31)) == [Day { date: date(2), diners: 90, sold: 30, sold_out: true }]
}

test "a sheet has to say which days sold out" {
  expect read_days(each("", "date,diners,sold\n2020-01-02,90,30"), date(31)) fails BadSheet { .. }
}

test "a bad row is named by its line" {
  expect problem_with("2/1/20,90,30,no") == "Line 2: write the date like 2027-01-31."
  expect problem_with("2020-02-01,90,30,no") == "Line 2: that day hasn’t happened yet."
  expect problem_with("2020-01-02,0,0,no") == "Line 2: diners must be from 1 to 10,000."
  expect problem_with("2020-01-02,90,3.5,no") == "Line 2: sold must be a whole number."
  expect problem_with("2020-01-02,90,91,") == "Line 2: sold must be from 0 to the number of diners."
  expect problem_with("2020-01-02,90,30,nearly") == "Line 2: sold out must be yes or no."
  expect problem_with("2020-01-02,9,3,\n2020-01-02,9,4,")
    == "Line 3: that date is in the file twice."
  expect problem_with("2020-01-02,90") == "Line 2 can’t be read as CSV."
}

test "a day can be marked as sold out in the ways that spreadsheets write it" {
  yes = ["yes", "Y", "TRUE", "1"]
  mark = each("yes", "Y", "TRUE", "1", "no", "N", "FALSE", "0", "")
  days = read_days("date,diners,sold,sold out\n2020-01-02,90,30,{mark}", date(31))
  expect days.map(day => day.sold_out) == [yes.has(mark)]
}

import ./plan { Dollars }
import ./samples { date, month }

const header = "worker,month,amount,received,excused\n"

// Bob's only report has no hours, and comes long after any payment.
const reports = """
  employer,worker,start,end,hours,received
  acme,ann,2026-01-01,2026-01-31,300,2026-02-08
  acme,bob,2026-01-01,2026-01-31,0,2062-02-08
  """

fn filed(text: Str) -> Map<Text, List<Payment>> {
  read(
    Source { name: "in", text },
    intake.read([Source { name: "reports", text: reports }]),
    date("2026-06-30"),
  )
}

fn refusal(text: Str) -> List<Text> {
  _ = filed(text) catch Refused(refused) { return refused.problems }
  []
}

fn problem(row: Str) -> Text { refusal("{header}{row}\n").join("; ") }

test "each row is a payment, even if it's repeated" {
  row = "ann,2026-06,48.75,2026-06-10"
  payment = Payment {
    month: month("2026-06"),
    amount: 48.75,
    received: date("2026-06-10"),
    is_excused: false,
  }

  by_worker = filed("{header}{row},\nbob,2026-06,48.75,2026-06-10,yes\n{row},\n")
  expect by_worker["ann"] == [payment, payment]
  expect by_worker["bob"] == [Payment { ..payment, is_excused: true }]
}

test "headings, spaces, other columns and blank rows are treated as in reports" {
  expect filed(
    "\u{feff}Received,Note, AMOUNT,note,Month,Worker\r\n,,,,,\r\n"
      + " 2026-06-10,\"a\nb\",5 ,c, 2026-06,ann\u{a0}\r\n"
  ) == filed("{header}ann,2026-06,5,2026-06-10, \n")
  expect filed(header).is_empty()
}

test "a file without the columns, or that isn't CSV, is refused" {
  expect refusal("") == ["in: there's no column named worker"]
  expect refusal(header.replace("amount", "sum")) == ["in: there's no column named amount"]
  expect refusal("Month,{header}").join("; ").contains("two columns have the same name")
  expect refusal("\"{header}") == ["in: a quote isn't closed, on line 1"]
}

test "a cell that doesn't fit its column is refused" {
  bad_month = each("", "2026-6", "2026-13", "2026-00", "2026-06-01", "202606", "+026-06")
  expect problem("ann,{bad_month},5,2026-06-10,").starts_with("in:2: month: ")
  expect problem("ann,2026-06,5,{each("", "2026-06-31")},").starts_with("in:2: received: ")
  expect problem("ann,2026-06,5,2026-06-10,{each("no", "Yes")}").starts_with("in:2: excused: ")
}

test "an amount isn't 0, and has two places" {
  expect problem("ann,2026-06,0.01,2026-06-10,") == ""
  amount = each("", "0", "-0", "-0.00", "0.005", "-0.005", "$5", "-", "(5)")
  expect problem("ann,2026-06,{amount},2026-06-10,").starts_with("in:2: amount: ")
}

test "some report has to spell the worker just so" {
  worker = each("Ann", "anne", "acme", "")
  expect problem("{worker},2026-06,5,2026-06-10,") == "in:2: no report has the worker \"{worker}\""
}

test "a month's payments can't add up to more than can be counted" {
  most = "ann,2026-06,92233720368547758.07,2026-06-10,"
  expect problem("{most}\nann,2026-07,0.01,2026-06-10,\nbob,2026-06,0.01,2026-06-10,") == ""
  expect problem("{most}\nann,2026-06,0.01,2026-06-10,")
    == "in:3: the worker's payments for the month are too large to count"
}

test "nor can its refunds, whatever was paid in between" {
  too_large = "the worker's refunds for the month are too large to count"
  most = "ann,2026-06,92233720368547758.07,2026-06-10,"
  all_back = "ann,2026-06,-92233720368547758.07,2026-06-10,"
  expect problem("{all_back}\n{most}") == ""
  expect problem("{all_back}\n{most}\nann,2026-06,-0.01,2026-06-10,") == "in:4: {too_large}"
  expect problem("ann,2026-06,-92233720368547758.08,2026-06-10,") == "in:2: {too_large}"
}

test "each row below 0 is a refund, even if it's repeated or comes before the payment" {
  refund = "ann,2026-06,-0.01,2026-06-20,\n"
  expect filed("{header}{refund}ann,2026-06,5,2026-06-10,\n{refund}")["ann"]
      .map(row => Dollars(row.amount))
    == [-0.01, 5, -0.01]
}

test "a refund can't be excused, or go to a stranger, even after the day" {
  paid = "ann,2026-06,5,2026-06-10,"
  sent = each("2026-06-20", "2026-07-01")
  expect problem("{paid}\nann,2026-06,-5,{sent},yes") == "in:3: a refund can't be excused"
  expect problem("{paid}\ncy,2026-06,-5,{sent},") == "in:3: no report has the worker \"cy\""
}

const more_than_paid =
  "the worker's refunds for the month come to more than they had paid for it by 2026-06-30"

test "a month's refunds are refused if they come to more than was paid for it" {
  rows = "ann,2026-06,-2,2026-06-20,\nann,2026-06,5,2026-06-10,\nann,2026-06,-9,2026-07-01,"
  expect problem("{rows}\nann,2026-06,-3,2026-06-30,") == ""
  expect problem("{rows}\nann,2026-06,-3.01,2026-06-30,")
    == "in:2: {more_than_paid}; in:5: {more_than_paid}"
}

test "a refund can't return money that's another month's, another worker's or not there yet" {
  paid = each("ann,2026-05,5,2026-06-10,", "bob,2026-06,5,2026-06-10,", "ann,2026-06,5,2026-07-01,")
  expect problem("ann\u{a0},2026-06,-5,2026-06-20,\n{paid}") == "in:2: {more_than_paid}"
}

table Sample | is_bad: Bool | text: Str {
  good       | false        | "ann,2026-06,5,2026-06-10,"
  two_lines  | false        | "\"ann\n\",2026-06,5,2026-06-10,yes"
  empty      | false        | ""
  short      | true         | "ann,2026-06,5"
  quote      | true         | "a\"nn,2026-06,5,2026-06-10,"
  bad_cell   | true         | "ann,2026-06,0,2026-06-10,"
  excused    | true         | "ann,2026-06,-5,2026-06-10,yes"
  stranger   | true         | "cy,2026-06,5,2026-06-10,"
}

test "just the bad rows are listed, by file and line, whatever is before them" (
  rows: List<Sample>,
) {
  var text = "{header}", places = List<Text>()
  for row in rows {
    if row.is_bad { places.push("in:{text.count("\n") + 1}") }
    text.add("{row.text}\n")
  }

  expect refusal(text).map(problem => "{problem.cut_text(": ").0}").sorted() == places.sorted()
}

import ./samples { month, payment, self_pay_plan }

// Each row is for June, which is due on the 10th, and has its amount and its day in June.
fn june(rows: [(Dollars, Int)]) -> List<Payment> {
  rows.map(((amount, day)) => payment("2026-06", amount, "2026-06-{day.zero_pad(2)}"))
}

fn counted(rows: [Payment]) -> Dollars {
  [total] = counted_by_month(self_pay_plan, rows, month("2026-06"), 1) else panic("it's one month")
  expect counted_by_month(self_pay_plan, rows.reversed(), month("2026-06"), 1) == [total]
  total
}

test "money that's sent back doesn't count, whether that's before the due day or after it" {
  expect counted(june([(100, 1), (-30, each(1, 10, 11))])) == 70
  expect counted(june([(100, 1), (-30, 5), (-30, 5), (-40, 20)])) == 0
}

test "a refund comes first out of late money, even on the day that it came" {
  expect counted(june([(100, 1), (50, 11), (-50, each(11, 12))])) == 100
  expect counted(june([(100, 1), (50, 11), (-30, 12), (-30, 13)])) == 90
}

test "money that was sent back is replaced by a payment in time or excused, but not a late one" {
  expect counted(june([(100, 1), (-100, 2), (100, 10)])) == 100

  returned = june([(100, 1), (-100, each(2, 15))])
  late = payment("2026-06", 100, "2026-06-16")
  expect counted(returned + [late]) == 0
  expect counted(returned + [Payment { ..late, is_excused: true }]) == 100
}

test "a refund may be dated before its payment" { expect counted(june([(-30, 1), (100, 2)])) == 70 }

test "another month's refunds and late money make no difference" {
  other = each("0000-01", "2026-05", "2026-07", "9999-12")
  rows = june([(100, 1), (-30, 20)]) + [payment(other, each(Dollars(50), -50), "2026-06-15")]
  expect counted(rows) == 70
}

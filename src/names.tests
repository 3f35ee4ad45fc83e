fn are_refused(one: Str, other: Str) -> Bool {
  spellings = Map<Text, Text>.of_pairs([(one, "in:2"), (other, "in:3")])
  not lookalikes("worker", spellings).is_empty()
}

test "a Turkish name looks like its capitals, by Turkish rules or by others" {
  (one, other) = each(
    ("Ali Yılmaz", "ALİ YILMAZ"),
    ("Ali Yılmaz", "ALI YILMAZ"),
    ("ipek", "İpek"),
    ("ipek", "I\u{307}pek"),
    ("i\u{307}pek", "İpek"),
  )
  expect are_refused(one, other) and are_refused(other, one)
}

test "a dot that's missing makes another name, as an accent does" {
  (one, other) = each(("Yılmaz", "Yilmaz"), ("İpek", "Ipek"), ("ışık", "İŞİK"))
  expect not are_refused(one, other) and not are_refused(other, one)
}

test "a spelling is paired with the first one that it looks like" {
  spellings = Map<Text, Text>.of_pairs([("Kır", "in:2"), ("Kir", "in:3"), ("KİR", "in:4")])
  expect lookalikes("worker", spellings).map(problem => "{problem.cut_text(" only").0}")
    == ["in:4: the worker \"KİR\" differs from \"Kir\" at in:3"]
}

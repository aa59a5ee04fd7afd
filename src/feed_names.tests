test "names are kept in order, and just as they're written" {
  expect parse("video,Table_2,007").by_scorer == ["video", "Table_2", "007"]
  expect parse("-,a,A").by_scorer == ["-", "a", "A"]
  expect parse("7,07,007").by_scorer == ["7", "07", "007"]
}

test "a list has three names" {
  expect parse(each("", "a", "a,b", "a,b,c,d", "a,b,c,", ",a,b,c")) fails :wrong_count
}

test "a name of another form is refused wherever it comes" {
  var names: List<Text> = ["a", "b", "c"]
  at = each(0..3)
  names[at] = "x".repeat(40)
  expect parse(names.join(",")).of(at) == names[at]

  names[at] = each("", " d", "d\n", "..", "c/d", "d?", "%41", "é", "x".repeat(41))
  expect parse(names.join(",")) fails :bad_name
}

test "a feed can't be named twice" {
  expect parse(each("a,a,b", "a,b,a", "b,a,a", "a,a,a")) fails :repeated_name
}

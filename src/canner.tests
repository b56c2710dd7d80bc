test "a full load of any one size takes the whole canner" {
  var canner = Canner()
  canner.add_size("quart", 7)
  canner.add_size("pint", 9)
  canner.add_size("half-pint", 12)
  expect canner.parts == 252
  expect canner.share("quart") == 36
  expect canner.share("pint") == 28
  expect canner.share("half-pint") == 21
  expect canner.share("gallon") is none
}

test "a size can't be given twice" {
  var canner = Canner()
  canner.add_size("pint", 9)
  expect canner.add_size("pint", each(9, 20)) fails :repeated_size("pint")
}

test "counts that can't be combined exactly are an error" {
  var canner = Canner()
  canner.add_size("pint", Int.max_value())
  expect canner.add_size("quart", 2) fails :too_many_parts
}

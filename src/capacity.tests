test "a full load of any one size takes the whole canner" {
  var capacity = Capacity()
  capacity.add_size("quart", 7)
  capacity.add_size("pint", 9)
  capacity.add_size("half-pint", 12)
  expect capacity.parts == 252
  expect capacity.share("quart") == 36
  expect capacity.share("pint") == 28
  expect capacity.share("half-pint") == 21
  expect capacity.share("gallon") is none
}

test "a size can't be given twice" {
  var capacity = Capacity()
  capacity.add_size("pint", 9)
  expect capacity.add_size("pint", each(9, 20)) fails :repeated_size("pint")
}

test "counts that can't be combined exactly are an error" {
  var capacity = Capacity()
  capacity.add_size("pint", Int.max_value())
  expect capacity.add_size("quart", 2) fails :too_many_parts
}

import ./reader_helpers { mistake, with_cell }

const header = "fruit,pack,size,count\n"

fn pints(count: Count, fruit: Str, pack: Str) -> Batch {
  Batch { kind: Kind { fruit, pack, size: "pint" }, count }
}

test "reads a file as a spreadsheet saves it" {
  text =
    "\u{feff}Count, Size ,Fruit,Pack,Note,\r\n3,Pint,\"Plums, whole\",RAW,for Ann,\r\n,,,,,\r\n"
  expect read(text) == [pints(3, "plums, whole", "raw")]
  expect read(header).is_empty()
}

test "lines for the same kind of jar are added together" {
  expect read(header + "star plums,hot,pint,2\nfigs,raw,pint,1\nStar  Plums,preheated,pint,3")
    == [pints(5, "star plums", "hot"), pints(1, "figs", "raw")]
}

test "a note that runs over several lines is a mistake" {
  text = "fruit,pack,size,count,note\nfigs,raw,pint,1,\"for Ann,\nand Bo\"\nplums,hot,pint,2,\n"
  expect mistake(() => read(text)) == "2: a cell must stay on one line"

  joined = text.replace("Ann,\n", "Ann, ")
  expect read(joined) == [pints(1, "figs", "raw"), pints(2, "plums", "hot")]
  expect mistake(() => read(joined + "figs,raw,pint,,")) == "4: count is blank"
  expect mistake(() => read(text.replace("Bo\"", "Bo"))) == "2: a quote isn't closed"
}

test "ditto marks in the notes don't swallow a line" {
  at = each(0..=4)
  ditto = with_cell(["figs", "raw", "pint", "1"], at, "\"").join(",")
  plain = with_cell(["plums", "hot", "pint", "2"], at, "").join(",")
  newline = each("\n", "\r\n")
  between = each("", plain + newline)
  text = with_cell(["fruit", "pack", "size", "count"], at, "note").join(",")
    + "{newline}{ditto}{newline}{between}{ditto}"
  expect mistake(() => read(text)) == "2: a cell must stay on one line"
}

test "an unknown pack style is kept, to be refused later" {
  expect read(header + "figs,dry,pint,1") == [pints(1, "figs", "dry")]
}

test "a count is a whole number, 1 or more" {
  count = each("0", "-1", "2.5", "six", "9223372036854775808")
  expect mistake(() => read("{header}\nfigs,raw,pint,{count}"))
    == "3: count must be a whole number, 1 or more, not \"{count}\""
}

test "a mistyped count is a mistake in its line" {
  expect mistake(() => read(header + "peaches,hot,pint,9000000000000"))
    == "2: a file can't list more than 1,000,000 jars in all"
}

// These often add up to just under, at or just over the limit.
table Amount | count: Int {
  one        | 1
  under_half | 499_999
  half       | 500_000
  limit      | 1_000_000
  over       | 1_000_001
  largest    | Int.max_value()
}

test "the first line that takes the total past a million is the mistake" {
  counts = [each(Amount.all).count, each(Amount.all).count, each(Amount.all).count]
  kinds = each(["figs,raw", "figs,raw", "figs,raw"], ["figs,raw", "plums,dry", "figs,hot"])
  var text: Text = header, total = i128(0)
  for at, count in counts {
    text.add("{kinds[at]},pint,{count}\n\n")
    total += i128(count)
    if total > 1_000_000 {
      expect mistake(() => read(text + "pears,raw,pint,1"))
        == "{2 + 2 * at}: a file can't list more than 1,000,000 jars in all"
      return
    }

    expect i128(read(text).sum(jars => jars.count)) == total
  }
}

test "a total that would overflow is over the limit, and doesn't panic" {
  largest = "figs,raw,pint,9223372036854775807\n"
  one = "figs,{each("raw", "hot")},pint,1\n"
  message = "a file can't list more than 1,000,000 jars in all"
  expect mistake(() => read(header + one + largest)) == "3: {message}"
  expect mistake(() => read(header + largest + one)) == "2: {message}"
}

test "mistakes in the header" {
  expect mistake(() => read("")) == "1: the header has no \"fruit\" column"
  expect mistake(() => read("fruit,pack,size\n")) == "1: the header has no \"count\" column"
  expect mistake(() => read("fruit,pack,size,count,cut\n")) == "1: unknown column \"cut\""
  expect mistake(() => read("fruit,pack,size,count,Count\n")) == "1: two columns have the same name"
}

test "a line with some blank cells is a mistake, and isn't passed over" {
  cells = [each("", "figs"), each(" ", "raw"), each("", "pint"), each("", "4")]
  text = "fruit,pack,size,count,note\nplums,hot,pint,1,\n{cells.join(",")},{each("", "for Ann")}"
  if cells.all(cell => cell.is_blank()) {
    expect read(text) == [pints(1, "plums", "hot")]
  } else if cells.find_where(cell => cell.is_blank()) is some(at) {
    expect mistake(() => read(text)) == "3: {["fruit", "pack", "size", "count"][at]} is blank"
  } else {
    expect read(text) == [pints(1, "plums", "hot"), pints(4, "figs", "raw")]
  }
}

test "mistakes in a row" {
  expect mistake(() => read(header + "figs,,pint,1")) == "2: pack is blank"
  expect mistake(() => read(header + "figs,raw,pint")).starts_with("2: ")
  expect mistake(() => read(header + "\"a\nb\",raw,pint,1")) == "2: a cell must stay on one line"
  expect mistake(() => read(header + "a\u{2028}b,raw,pint,1"))
    == "2: fruit must be a name on one line, not \"a\u{2028}b\""
  expect mistake(() => read("fruit,pack,size,count,\nfigs,raw,pint,1,5"))
    == "2: \"5\" is in a column that has no name"
}

const with_canner = "fruit,pack,size,count,canner\n"
const pots: List<Text> = ["tall cooker", "big pot"]

test "lines are added together only if they name the same canner, or none" {
  text = with_canner
    + "figs,raw,pint,1,Big\u{a0} Po\u{ad}t\nfigs,raw,pint,2, \nfigs,raw,pint,4,tall cooker\n"
    + "figs,raw,pint,8,big pot\nfigs,raw,pint,16,\n"
  expect read(text, pots).map(batch => (batch.count, batch.pick))
    == [(9, some(1)), (18, none), (4, some(0))]
}

test "the first line that names an unknown canner is the mistake" {
  text = with_canner + "figs,raw,pint,1,big pot\n\nfigs,raw,pint,1,Big\nfigs,raw,pint,0,kettle\n"
  expect mistake(() => read(text, pots)) == "4: \"big\" isn't in the canners file"
  expect mistake(() => read(text)) == "2: \"big pot\" can't be picked without --canners"
}

test "a canner's cell that has no name in it doesn't pass for a blank one" {
  cell = each("\u{ad}", "big\tpot")
  text = with_canner + "figs,raw,pint,1,{cell}"
  expect mistake(() => read(text, pots)) == "2: canner must be a name on one line, not \"{cell}\""
  expect mistake(() => read(text)) == mistake(() => read(text, pots))
}

test "a line with only a canner is a mistake, and isn't passed over" {
  expect mistake(() => read(with_canner + ",,,,big pot", pots)) == "2: fruit is blank"
}

test "the limit is on the jars of all canners together" {
  text = with_canner + "figs,raw,pint,999999,big pot\nfigs,raw,pint,1,\n"
  expect read(text, pots).size == 2
  expect mistake(() => read(text + "figs,raw,pint,1,tall cooker", pots))
    == "4: a file can't list more than 1,000,000 jars in all"
}

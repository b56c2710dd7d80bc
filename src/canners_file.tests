import ./reader_helpers { mistake }

const header = "canner,method,size,count\n"

fn describe(text: Str) -> List<Text> {
  read(text).map(canner => {
    counts = canner.capacity.holds.map((size, count) => "{size}={count}")
    "{canner.name}: {canner.method.label} {counts.join(" ")}"
  })
}

test "canners are in the order of their first lines, and may share a method" {
  text = header
    + "tall cooker,dial-gauge,quart,7\n"
    + "small pot,water-bath,pint,4\n"
    + "big pot,water-bath,pint,9\n"
    + "tall cooker,dial-gauge,pint,10\n"
  expect describe(text) == [
    "tall cooker: dial-gauge quart=7 pint=10",
    "small pot: water-bath pint=4",
    "big pot: water-bath pint=9",
  ]
}

test "columns, notes and names are read as in the other files" {
  text = "\u{feff}Count,Size,Note,Method,Canner\r\n,,in the shed,,\r\n"
    + "7,Quart,\"blue, with a rack\",Water Bath,Big  Pot\r\n"
    + "9,PINT,,water-bath,big\u{a0}p\u{ad}ot\r\n"
  expect describe(text) == ["big pot: water-bath quart=7 pint=9"]
}

test "a line that clashes with an earlier one for its canner is the mistake" {
  (line, message) = each(
    ("Big Pot,steam,quart,7", "big pot already has the method water-bath"),
    ("big pot,water-bath,Pint,9", "big pot already has a count for pint jars"),
    ("big pot,water-bath,pint,8", "big pot already has a count for pint jars"),
    (
      "big pot,water-bath,cup,9223372036854775783",
      "the counts for big pot are too large to combine exactly",
    ),
  )
  expect mistake(() => read("{header}big pot,water-bath,pint,9\nsteamer,steam,pint,8\n\n{line}"))
    == "5: {message}"
}

test "one canner's counts aren't combined with another's" {
  expect read(header + "a,steam,pint,9223372036854775783\nb,steam,pint,9").size == 2
}

test "a file needs a canner" {
  text = each(header, header + "\n,,,\n", "canner,method,size,count,note\n,,,,none yet\n")
  expect mistake(() => read(text)) == "1: the file lists no canners"
}

test "mistakes in the header" {
  expect mistake(() => read("")) == "1: the header has no \"canner\" column"
  expect mistake(() => read("canner,size,count\n")) == "1: the header has no \"method\" column"
  expect mistake(() => read("canner,method,size,count,lid\n")) == "1: unknown column \"lid\""
}

test "mistakes in a row" {
  (line, message) = each(
    (",steam,pint,9", "canner is blank"),
    ("pot,,pint,9", "method is blank"),
    ("pot,steam,,9", "size is blank"),
    ("pot,steam,pint,", "count is blank"),
    ("pot,steam,pint,0", "count must be a whole number, 1 or more, not \"0\""),
    ("pot,steam,pint,2.5", "count must be a whole number, 1 or more, not \"2.5\""),
    (
      "pot,oven,pint,9",
      "method must be one of water-bath, steam, dial-gauge, weighted-gauge, not \"oven\"",
    ),
    ("a\u{1b}c,steam,pint,9", "canner must be a name on one line, not \"a\u{1b}c\""),
    ("\"big\npot\",steam,pint,9", "a cell must stay on one line"),
  )
  expect mistake(() => read(header + line)) == "2: {message}"
}

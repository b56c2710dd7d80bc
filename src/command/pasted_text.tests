// Characters that can't be seen, in names and in settings.
import server/scenarios { CommandResult, run_command, write_file }
import ../main {
  boiling, figs_and_plums, four_peaches, header, noted_header, stopped, usual, with_canners,
  with_files, with_holds,
}

test "a no-break space doesn't hide a row that disagrees" with scenarios {
  jars = "fruit,pack,size,count\nstar plums,raw,quart,2\n"
  with_files(jars, boiling, () => {
    write_file(
      "more.csv",
      header
        + "star plums,raw,quart,steam,0-1000 ft,20,,\n"
        + "star\u{a0}plums,raw,quart,steam,0-1000 ft,30,,\n",
    )
    expect run_command("{usual} --table more.csv --altitude 0ft").stdout
      .ends_with("raw pack: the rows at more.csv:2 and more.csv:3 give different settings\n")
  })
}

test "a soft hyphen doesn't hide a row that asks for longer" with scenarios {
  with_files(figs_and_plums, boiling, () => {
    write_file("more.csv", header + "plu\u{ad}ms,raw,quart,water-bath,0-1000 ft,45,,\n")
    expect run_command("{usual} --table more.csv --altitude 0ft").stdout
      .ends_with("raw pack: the rows at tables.csv:4 and more.csv:2 give different settings\n")
  })
}

test "a pasted band, method or pressure is read as it looks" with scenarios {
  jars = "fruit,pack,size,count\npeaches,hot,pint,4\npears,hot,pint,3\nplums,raw,pint,2\n"
  table = noted_header
    + "peaches,hot,pint,water-bath,0\u{2013}1000 ft,20,,,\n"
    + "peaches,hot,pint,wa\u{ad}ter-bath,1001\u{2013}3000\u{a0}ft,25,,,\n"
    + "pears,hot,pint,dial\u{2013}gauge,up\u{a0}to\u{a0}3000\u{a0}ft,10,,11\u{a0}psi,\n"
    + "plums,raw,pint,dial-gauge,0-\u{200b}3000 ft,10,,11 psi,\n"
  canners =
    "canner,method,size,count\ntall cooker,dial-gauge,pint,10\nbig pot,water\u{a0}bath,pint,9\n"
  stdout = """
    9 jars in 2 loads, 0 refused.
    Times and pressures are already adjusted for 2500 ft.
    tall cooker: 5 jars in 1 load, 10 minutes of processing.
    big pot: 4 jars in 1 load, 25 minutes of processing.

    Load 1, in tall cooker: dial-gauge at 11 psi for 10 minutes
      3 x pint, pears, hot pack
      2 x pint, plums, raw pack

    Load 2, in big pot: water-bath for 25 minutes
      4 x pint, peaches, hot pack

    """
  with_files(jars, table, canners, () => {
    expect run_command(with_canners) == CommandResult { stdout }
  })
}

test "pasted text is only made plain in a file's band, method or pressure" with scenarios {
  table = noted_header + "star-plums,hot,pint,steam,0-3000 ft,20,,,\n"
  with_files("fruit,pack,size,count\nstar\u{2013}plums,hot,pint,4\n", table, () => {
    expect run_command(with_holds).stdout.ends_with("the tables don't cover this fruit\n")
    expect run_command("{with_holds} --altitude 2500\u{a0}ft") == stopped(
      "--altitude must be a whole number with a unit, such as 1200ft or 365m (see --help)"
    )
  })
}

test "a soft hyphen in the minutes is a mistake" with scenarios {
  table = header + "peaches,hot,pint,water-bath,0-3000 ft,2\u{ad}5,,\n"
  with_files(four_peaches, table, () => {
    expect run_command(with_holds)
      == stopped("tables.csv:2: minutes must be a whole number of minutes, not \"2\u{ad}5\"")
  })
}

test "an escape code in a name stops the run, and isn't echoed" with scenarios {
  with_files(figs_and_plums, boiling, () => {
    expect run_command("{usual} --altitude 0ft --holds 'cup\u{1b}c=3'")
      == stopped("--holds needs a size's name, as in pint=9")

    (column, line) = each(
      ("fruit", "a\u{1b}c,hot,pint,1"),
      ("pack", "figs,a\u{1b}c,pint,1"),
      ("size", "figs,hot,a\u{1b}c,1"),
    )
    write_file("jars.csv", figs_and_plums + line)
    expect run_command("{usual} --altitude 0ft")
      == stopped("jars.csv:4: {column} must be a name on one line, not \"a\\x1bc\"")
  })
}

test "an escape code in a table's file name doesn't reach the plan" with scenarios {
  with_files(figs_and_plums, boiling, () => {
    write_file("a\u{1b}c", header + "plums,raw,quart,water-bath,0-1000 ft,20,,\n")
    expect run_command("{usual} --table 'a\u{1b}c' --altitude 0ft").stdout
      .ends_with("the rows at tables.csv:4 and a\u{fffd}c:2 give different settings\n")
  })
}

// These tests run the real main on a simulated machine.
import server/scenarios { CommandResult, run_command, write_file }

const figs_and_plums = "fruit,pack,size,count\nfigs,hot,pint,10\nplums,raw,quart,2\n"
const header = "fruit,pack,size,method,altitude,minutes,add_minutes,pressure\n"

const boiling = header
  + "figs,hot,pint,water-bath,0-1000 ft,20,,\n"
  + "figs,hot,pint,water-bath,1001-3000 ft,20,5,\n"
  + "plums,raw,quart,water-bath,0-3000 ft,25,,\n"

const pressing = header + "figs,hot,pint,dial-gauge,up to 4000 ft,8,,7 psi\n"
const usual = "jars.csv --table tables.csv --holds Pint=9 --holds quart=7"

fn with_files(jars: Str, table: Str, canners: Str = "", scene: fn()) {
  files: [(Str, [u8])] = [("jars.csv", jars), ("tables.csv", table), ("canners.csv", canners)]
  scenarios.run(main, autostart: false, files: files, scene)
}

fn stopped(message: Str) -> CommandResult {
  CommandResult { exit_code: 2, stderr: "canplan: {message}\n" }
}

test "jars share a load when their times match after the adjustment" with scenarios {
  stdout = """
    12 jars in 2 loads, 0 refused.
    Times and pressures are already adjusted for 500 m.

    Load 1: water-bath for 25 minutes
      2 x quart, plums, raw pack
      6 x pint, figs, hot pack

    Load 2: water-bath for 25 minutes
      4 x pint, figs, hot pack

    """
  with_files(figs_and_plums, boiling, () => {
    expect run_command("{usual} --altitude 500m") == CommandResult { stdout }
    expect run_command("{usual} --altitude 500ft").stdout.starts_with("12 jars in 3 loads")
  })
}

test "a refusal makes the exit code 1, and the other jars are still planned" with scenarios {
  stdout = """
    10 jars in 2 loads, 2 refused.
    Times and pressures are already adjusted for 3001 ft.

    Load 1: dial-gauge at 7 psi for 8 minutes
      9 x pint, figs, hot pack

    Load 2: dial-gauge at 7 psi for 8 minutes
      1 x pint, figs, hot pack

    Refused, and not in any load:
      2 x quart, plums, raw pack: the tables don't cover these jars at 3001 ft

    """
  with_files(figs_and_plums, boiling, () => {
    write_file("more.csv", pressing)
    expect run_command("{usual} --table more.csv --altitude 3001ft")
      == CommandResult { exit_code: 1, stdout }
  })
}

test "--method chooses between two processes for one jar" with scenarios {
  with_files(figs_and_plums, boiling, () => {
    write_file("more.csv", pressing)
    both = "{usual} --table more.csv --altitude 0ft"
    expect run_command(both).stdout.contains("give water-bath and dial-gauge, so choose")
    expect run_command("{both} --method water-bath") == run_command("{usual} --altitude 0ft")
  })
}

test "the last --altitude counts, whether it's higher or lower" with scenarios {
  (first, last, minutes) = each(("0ft", "2000ft", 25), ("2000ft", "0ft", 20))
  with_files(figs_and_plums, boiling, () => {
    run = run_command("{usual} --altitude {first} --altitude {last}")
    expect run == run_command("{usual} --altitude {last}")
    expect run.stdout.contains("adjusted for {last.replace("ft", " ft")}.\n")
    expect run.stdout.contains("Load 1: water-bath for {minutes} minutes\n")
  })
}

test "the last --method counts" with scenarios {
  (first, last) = each(("water-bath", "dial-gauge"), ("dial-gauge", "water-bath"))
  with_files(figs_and_plums, boiling, () => {
    write_file("more.csv", pressing)
    both = "{usual} --table more.csv --altitude 0ft"
    run = run_command("{both} --method {first} --method {last}")
    expect run == run_command("{both} --method {last}")
    expect run.stdout.contains("Load 1: {last} ") and not run.stdout.contains(first)
  })
}

test "a plan with no loads still shows the altitude and method that it used" with scenarios {
  (options, method) = each(("", "any method"), ("--method steam --method dial-gauge", "dial-gauge"))
  stdout = """
    0 jars in 0 loads, 1 refused.
    The tables were searched for {method} at 9 m.

    Refused, and not in any load:
      1 x pint, pears, raw pack: the tables don't cover this fruit

    """
  jars = "fruit,pack,size,count\npears,raw,pint,1\n"
  with_files(jars, boiling, () => {
    expect run_command("{usual} --altitude 0ft --altitude 9m {options}")
      == CommandResult { exit_code: 1, stdout }
  })
}

test "tables that disagree are named by file and line" with scenarios {
  with_files(figs_and_plums, boiling, () => {
    write_file("more.csv", header + "plums,raw,quart,water-bath,0-1000 ft,20,,\n")
    expect run_command("{usual} --table more.csv --altitude 0ft").stdout
      .contains("raw pack: the rows at tables.csv:4 and more.csv:2 give different settings\n")
  })
}

test "a no-break space doesn't hide a row that disagrees" with scenarios {
  jars = "fruit,pack,size,count\nstar plums,raw,quart,2\n"
  with_files(jars, boiling, () => {
    write_file(
      "more.csv",
      header
        + "star plums,raw,quart,steam,0-1000 ft,20,,\n"
        + "star\u{a0}plums,raw,quart,steam,0-1000 ft,30,,\n",
    )
    expect run_command("{usual} --table more.csv --altitude 0ft").stdout
      .ends_with("raw pack: the rows at more.csv:2 and more.csv:3 give different settings\n")
  })
}

test "a soft hyphen doesn't hide a row that asks for longer" with scenarios {
  with_files(figs_and_plums, boiling, () => {
    write_file("more.csv", header + "plu\u{ad}ms,raw,quart,water-bath,0-1000 ft,45,,\n")
    expect run_command("{usual} --table more.csv --altitude 0ft").stdout
      .ends_with("raw pack: the rows at tables.csv:4 and more.csv:2 give different settings\n")
  })
}

test "stray quotes don't hide a table row that asks for longer" with scenarios {
  table = """
    fruit,pack,size,method,altitude,minutes,note
    figs,hot,pint,water-bath,0-1000 ft,10,"Old Book, page 2
    figs,hot,pint,water-bath,0-1000 ft,45,headspace 1/2"

    """
  with_files(figs_and_plums, table, () => {
    expect run_command("{usual} --altitude 0ft")
      == stopped("tables.csv:2: a cell must stay on one line")
  })
}

test "stray quotes don't hide a table row that has lost a cell" with scenarios {
  table = """
    fruit,pack,size,method,altitude,minutes,note
    figs,hot,pint,water-bath,0-1000 ft,10,"Old Book
    figs,hot,pint,0-1000 ft,45"

    """
  with_files(figs_and_plums, table, () => {
    expect run_command("{usual} --altitude 500ft")
      == stopped("tables.csv:2: a cell must stay on one line")
  })
}

test "a line break in a note, a heading or an empty cell stops the run" with scenarios {
  jars = "fruit,pack,size,count,note\nfigs,hot,pint,4,"
  rows = "fruit,pack,size,method,altitude,minutes,note\nplums,hot,pint,steam,0-1000 ft,20,\n"
  (file, line, text) = each(
    ("jars.csv", 2, jars + "\"\rplums,hot,pint,3,\"\n"),
    ("jars.csv", 4, jars + "\n\n,,,,\"from the orchard\nby the gate\"\nplums,hot,pint,3,\n"),
    ("jars.csv", 1, "fruit,pack,size,count,\"note\n\"\nfigs,hot,pint,4,ripe\n"),
    ("tables.csv", 3, rows + "figs,hot,pint,water-bath,0-1000 ft,20,\"\n\"\n"),
  )
  with_files(figs_and_plums, boiling, () => {
    write_file(file, text)
    expect run_command("{usual} --altitude 500ft")
      == stopped("{file}:{line}: a cell must stay on one line")
  })
}

test "quotes on one line may hold commas and doubled quotes" with scenarios {
  jars = "fruit,pack,size,count,note\r\n"
    + "figs,hot,pint,10,\"cloves, ginger, mace, lemon, and 1/2\"\" headspace\"\r\n\r\n"
    + "plums,raw,quart,2,\r\n"
  with_files(figs_and_plums, boiling, () => {
    plain = run_command("{usual} --altitude 500ft")
    write_file("jars.csv", jars)
    expect run_command("{usual} --altitude 500ft") == CommandResult { stdout: plain.stdout }
  })
}

test "ditto marks under a fruit don't lose a line's jars" with scenarios {
  jars = figs_and_plums + "\",raw,pint,2\n\",hot,pint,3\n"
  with_files(jars, boiling, () => {
    expect run_command("{usual} --altitude 0ft")
      == stopped("jars.csv:4: a cell must stay on one line")
  })
}

test "a mistake in a file stops the run, even in a row that no jar needs" with scenarios {
  with_files(figs_and_plums, boiling, () => {
    write_file("more.csv", header + "pears,raw,quart,dial-gauge,0-1000 ft,20,,\n")
    expect run_command("{usual} --altitude 0ft --table more.csv")
      == stopped("more.csv:2: pressure is blank")
    expect run_command("{usual} --altitude 0ft --table absent")
      == stopped("absent: no such file or folder")

    write_file("jars.csv", figs_and_plums + "figs,hot,pint,\n")
    expect run_command("{usual} --altitude 0ft") == stopped("jars.csv:4: count is blank")

    write_file("jars.csv", figs_and_plums + ",hot,pint,4\n")
    expect run_command("{usual} --altitude 0ft") == stopped("jars.csv:4: fruit is blank")
  })
}

test "a million jars are planned, loaded and refused together, and no more" with scenarios {
  stdout = """
    999,999 jars in 1 load, 1 refused.
    Times and pressures are already adjusted for 500 ft.

    Load 1: water-bath for 20 minutes
      999999 x pint, figs, hot pack

    Refused, and not in any load:
      1 x pint, pears, hot pack: the tables don't cover this fruit

    """
  command = "jars.csv --table tables.csv --altitude 500ft --holds pint=2000000"
  jars = "fruit,pack,size,count\nfigs,hot,pint,999999\npears,hot,pint,1\n"
  with_files(jars, boiling, () => {
    expect run_command(command) == CommandResult { exit_code: 1, stdout }

    write_file(
      "jars.csv",
      "fruit,pack,size,count\nfigs,hot,pint,600000\npears,hot,pint,400000\n"
        + "plums,hot,pint,1\nfigs,hot,pint,5\n",
    )
    expect run_command(command)
      == stopped("jars.csv:4: a file can't list more than 1,000,000 jars in all")
  })
}

test "a mistyped count stops the run before it can use up the memory" with scenarios {
  jars = figs_and_plums + "figs,hot,pint,9000000000000\n"
  with_files(jars, boiling, () => {
    expect run_command("{usual} --altitude 0ft")
      == stopped("jars.csv:4: a file can't list more than 1,000,000 jars in all")
  })
}

test "a long message is printed whole" with scenarios {
  name = "n".repeat(250)
  column = "c".repeat(5000)
  with_files(figs_and_plums, boiling, () => {
    write_file(name, "{column}\n")
    expect run_command("{usual} --altitude 0ft --table {name}")
      == stopped("{name}:1: unknown column \"{column}\"")
  })
}

test "a file that isn't UTF-8 stops the run, since two names could read as one" with scenarios {
  with_files(figs_and_plums, boiling, () => {
    write_file("jars.csv", concat([figs_and_plums, "p", [u8(0xea)], "ches,hot,pint,1\n"]))
    expect run_command("{usual} --altitude 0ft") == stopped("jars.csv: it isn't UTF-8 text")
  })
}

test "an escape code in a name stops the run, and isn't echoed" with scenarios {
  with_files(figs_and_plums, boiling, () => {
    expect run_command("{usual} --altitude 0ft --holds 'cup\u{1b}c=3'")
      == stopped("--holds needs a size's name, as in pint=9")

    (column, line) = each(
      ("fruit", "a\u{1b}c,hot,pint,1"),
      ("pack", "figs,a\u{1b}c,pint,1"),
      ("size", "figs,hot,a\u{1b}c,1"),
    )
    write_file("jars.csv", figs_and_plums + line)
    expect run_command("{usual} --altitude 0ft")
      == stopped("jars.csv:4: {column} must be a name on one line, not \"a\\x1bc\"")
  })
}

test "an escape code in a table's file name doesn't reach the plan" with scenarios {
  with_files(figs_and_plums, boiling, () => {
    write_file("a\u{1b}c", header + "plums,raw,quart,water-bath,0-1000 ft,20,,\n")
    expect run_command("{usual} --table 'a\u{1b}c' --altitude 0ft").stdout
      .ends_with("the rows at tables.csv:4 and a\u{fffd}c:2 give different settings\n")
  })
}

test "a mistake in the options stops the run" with scenarios {
  (options, message) = each(
    ("5", "--altitude must be a whole number with a unit, such as 1200ft or 365m (see --help)"),
    (
      "5000 --altitude 5m",
      "--altitude must be a whole number with a unit, such as 1200ft or 365m (see --help)",
    ),
    (
      "5m --method oven",
      "--method has to be one of water-bath, steam, dial-gauge, weighted-gauge (see --help)",
    ),
    (
      "5m --method oven --method steam",
      "--method has to be one of water-bath, steam, dial-gauge, weighted-gauge (see --help)",
    ),
    ("5m --holds cup=0", "--holds: must be at least 1 (see --help)"),
    ("5m --holds pint=20", "--holds gives pint twice"),
    ("5m --holds =3", "--holds takes NAME=VALUE (see --help)"),
    ("5m --holds ' =3'", "--holds needs a size's name, as in pint=9"),
    (
      "5m --holds cup=9223372036854775783",
      "the counts in --holds are too large to combine exactly",
    ),
  )
  with_files(figs_and_plums, boiling, () => {
    expect run_command("{usual} --altitude {options}") == stopped(message)
  })
}

test "nothing is assumed about the altitude, the tables or the canner" with scenarios {
  with_files(figs_and_plums, boiling, () => {
    expect run_command(usual) == stopped("--altitude is needed (see --help)")
    expect run_command("jars.csv --altitude 0m --holds pint=9")
      == stopped("--table is needed (see --help)")
    expect run_command("jars.csv --altitude 0m --table tables.csv")
      == stopped("--holds is needed (see --help)")
  })
}

const with_canners = "jars.csv --table tables.csv --altitude 2500ft --canners canners.csv"

const figs_and_peaches = """
  fruit,pack,size,count
  figs,hot,pint,10
  peaches,hot,pint,7
  peaches,hot,quart,9

  """

const two_methods = """
  fruit,pack,size,method,altitude,minutes,add_minutes,pressure
  peaches,hot,quart,water-bath,1001-3000 ft,25,5,
  peaches,hot,quart,dial-gauge,2001-4000 ft,10,,7 psi
  peaches,hot,pint,water-bath,1001-3000 ft,20,5,
  peaches,hot,pint,dial-gauge,2001-4000 ft,10,,7 psi
  figs,hot,pint,water-bath,1001-3000 ft,45,5,

  """

const two_canners = """
  canner,method,size,count
  tall cooker,dial-gauge,quart,7
  tall cooker,dial-gauge,pint,10
  big pot,water-bath,quart,7
  big pot,water-bath,pint,9

  """

test "each kind of jar goes to the first canner that suits it" with scenarios {
  stdout = """
    26 jars in 4 loads, 0 refused.
    Times and pressures are already adjusted for 2500 ft.
    tall cooker: 16 jars in 2 loads, 20 minutes of processing.
    big pot: 10 jars in 2 loads, 100 minutes of processing.

    Load 1, in tall cooker: dial-gauge at 7 psi for 10 minutes
      7 x quart, peaches, hot pack

    Load 2, in tall cooker: dial-gauge at 7 psi for 10 minutes
      2 x quart, peaches, hot pack
      7 x pint, peaches, hot pack

    Load 3, in big pot: water-bath for 50 minutes
      9 x pint, figs, hot pack

    Load 4, in big pot: water-bath for 50 minutes
      1 x pint, figs, hot pack

    """
  with_files(figs_and_peaches, two_methods, two_canners, () => {
    expect run_command(with_canners) == CommandResult { stdout }
  })
}

test "a canner's place comes from its first line, and an idle one isn't shown" with scenarios {
  canners = """
    canner,method,size,count,note
    Steamer,steam,pint,8,
    Big  Pot,Water Bath,quart,7,"blue, with a rack"
    tall cooker,dial-gauge,quart,7,
    tall cooker,dial-gauge,pint,10,
    big pot,water-bath,PINT,9,

    """
  stdout = """
    26 jars in 5 loads, 0 refused.
    Times and pressures are already adjusted for 2500 ft.
    big pot: 26 jars in 5 loads, 185 minutes of processing.

    Load 1, in big pot: water-bath for 50 minutes
      9 x pint, figs, hot pack

    Load 2, in big pot: water-bath for 50 minutes
      1 x pint, figs, hot pack

    Load 3, in big pot: water-bath for 25 minutes
      7 x pint, peaches, hot pack

    Load 4, in big pot: water-bath for 30 minutes
      7 x quart, peaches, hot pack

    Load 5, in big pot: water-bath for 30 minutes
      2 x quart, peaches, hot pack

    """
  with_files(figs_and_peaches, two_methods, canners, () => {
    expect run_command(with_canners) == CommandResult { stdout }
  })
}

test "a canner is passed over if it lacks the size, or its method doesn't cover the altitude"
    with scenarios {
  jars = """
    fruit,pack,size,count
    plums,raw,quart,1
    plums,raw,pint,5
    pears,hot,pint,1200

    """
  table = """
    fruit,pack,size,method,altitude,minutes,add_minutes,pressure
    plums,raw,quart,dial-gauge,0-2000 ft,10,,6 psi
    plums,raw,quart,water-bath,1001-3000 ft,25,,
    plums,raw,pint,water-bath,1001-3000 ft,20,5,
    pears,hot,pint,steam,1001-3000 ft,25,,

    """
  canners = """
    canner,method,size,count
    tall cooker,dial-gauge,quart,7
    small pot,water-bath,pint,4
    big pot,water-bath,quart,7
    big pot,water-bath,pint,9
    steam room,steam,pint,2000

    """
  stdout = """
    1,206 jars in 4 loads, 0 refused.
    Times and pressures are already adjusted for 2500 ft.
    small pot: 5 jars in 2 loads, 50 minutes of processing.
    big pot: 1 jar in 1 load, 25 minutes of processing.
    steam room: 1,200 jars in 1 load, 25 minutes of processing.

    Load 1, in small pot: water-bath for 25 minutes
      4 x pint, plums, raw pack

    Load 2, in small pot: water-bath for 25 minutes
      1 x pint, plums, raw pack

    Load 3, in big pot: water-bath for 25 minutes
      1 x quart, plums, raw pack

    Load 4, in steam room: steam for 25 minutes
      1200 x pint, pears, hot pack

    """
  with_files(jars, table, canners, () => {
    expect run_command(with_canners) == CommandResult { stdout }
  })
}

test "only a disagreement for the chosen canner's method refuses a jar" with scenarios {
  jars = """
    fruit,pack,size,count
    peaches,hot,pint,3
    pears,hot,pint,4
    plums,raw,quart,2

    """
  table = """
    fruit,pack,size,method,altitude,minutes,add_minutes,pressure
    peaches,hot,pint,water-bath,1001-3000 ft,25,,
    peaches,hot,pint,dial-gauge,2001-4000 ft,10,,7 psi
    peaches,hot,pint,dial-gauge,2001-4000 ft,10,,8 psi
    pears,hot,pint,water-bath,1001-3000 ft,25,,
    pears,hot,pint,water-bath,1001-3000 ft,30,,
    pears,hot,pint,dial-gauge,2001-4000 ft,10,,7 psi
    plums,raw,quart,dial-gauge,2001-4000 ft,10,,7 psi
    plums,raw,quart,dial-gauge,2001-4000 ft,12,,7 psi
    plums,raw,quart,water-bath,1001-3000 ft,30,,

    """
  canners = """
    canner,method,size,count
    small cooker,dial-gauge,pint,8
    big pot,water-bath,quart,7
    big pot,water-bath,pint,9

    """
  stdout = """
    6 jars in 2 loads, 3 refused.
    Times and pressures are already adjusted for 2500 ft.
    small cooker: 4 jars in 1 load, 10 minutes of processing.
    big pot: 2 jars in 1 load, 30 minutes of processing.

    Load 1, in small cooker: dial-gauge at 7 psi for 10 minutes
      4 x pint, pears, hot pack

    Load 2, in big pot: water-bath for 30 minutes
      2 x quart, plums, raw pack

    Refused, and not in any load:
      3 x pint, peaches, hot pack: the rows at tables.csv:3 and tables.csv:4 give different settings

    """
  with_files(jars, table, canners, () => {
    expect run_command(with_canners) == CommandResult { exit_code: 1, stdout }
  })
}

test "jars that no canner suits get the first reason that's true" with scenarios {
  jars = """
    fruit,pack,size,count
    quinces,hot,pint,1
    figs,raw,pint,2
    figs,hot,quart,3
    pears,hot,pint,4
    figs,hot,pint,5
    peaches,hot,quart,6

    """
  table = """
    fruit,pack,size,method,altitude,minutes,add_minutes,pressure
    figs,hot,pint,steam,1001-3000 ft,45,,
    figs,hot,pint,water-bath,1001-3000 ft,50,,
    figs,hot,pint,dial-gauge,0-2000 ft,20,,6 psi
    pears,hot,pint,water-bath,0-1000 ft,20,,
    peaches,hot,quart,weighted-gauge,1001-8000 ft,10,,10 psi
    peaches,hot,quart,dial-gauge,2001-4000 ft,10,,7 psi
    peaches,hot,quart,water-bath,1001-3000 ft,30,,

    """
  canners = """
    canner,method,size,count
    small cooker,dial-gauge,pint,8

    """
  stdout = """
    0 jars in 0 loads, 21 refused.
    The tables were searched for your canners at 2500 ft.

    Refused, and not in any load:
      1 x pint, quinces, hot pack: the tables don't cover this fruit
      2 x pint, figs, raw pack: the tables don't cover raw pack for this fruit
      3 x quart, figs, hot pack: the tables don't cover quart jars for this fruit and pack
      4 x pint, pears, hot pack: the tables don't cover these jars at 2500 ft
      5 x pint, figs, hot pack: these jars need a water-bath or steam canner that holds pint jars
      6 x quart, peaches, hot pack: these jars need a water-bath or dial-gauge or weighted-gauge canner that holds quart jars

    """
  with_files(jars, table, canners, () => {
    expect run_command(with_canners) == CommandResult { exit_code: 1, stdout }
  })
}

test "a mistake in the canners file stops the run" with scenarios {
  (lines, message) = each(
    (
      "tall cooker,dial-gauge,quart,7\nbig pot,water-bath,pint,9\nTall Cooker,weighted-gauge,pint,10\n",
      "4: tall cooker already has the method dial-gauge",
    ),
    (
      "big pot,water-bath,pint,9\ntall cooker,dial-gauge,pint,10\n\nbig pot,water-bath,Pint,9\n",
      "5: big pot already has a count for pint jars",
    ),
    ("", "1: the file lists no canners"),
    ("a\u{1b}c,steam,pint,9\n", "2: canner must be a name on one line, not \"a\\x1bc\""),
  )
  with_files(figs_and_peaches, two_methods, "canner,method,size,count\n{lines}", () => {
    expect run_command(with_canners) == stopped("canners.csv:{message}")
    expect run_command(with_canners.replace("canners.csv", "absent"))
      == stopped("absent: no such file or folder")
  })
}

test "--canners is given once, and in place of --holds and --method" with scenarios {
  (options, message) = each(
    ("--method water-bath", "--canners can't be used with --holds or --method"),
    ("--holds pint=9", "--canners can't be used with --holds or --method"),
    ("--canners canners.csv", "--canners was given twice"),
    ("--canners=absent", "--canners was given twice"),
  )
  with_files(figs_and_peaches, two_methods, two_canners, () => {
    expect run_command("{with_canners} {options}") == stopped("{message} (see --help)")
    expect run_command("{options} {with_canners}") == stopped("{message} (see --help)")
  })
}

test "the help shows --canners" with scenarios {
  with_files("", "", () => {
    expect run_command("--help").stdout.contains("\n  --canners FILE ")
  })
}

const orchard = """
  fruit,pack,size,method,altitude,minutes,pressure
  peaches,hot,pint,water-bath,1001-3000 ft,25,
  peaches,hot,pint,dial-gauge,2001-4000 ft,10,7 psi
  peaches,hot,quart,water-bath,1001-3000 ft,30,
  peaches,hot,quart,dial-gauge,2001-4000 ft,10,7 psi
  berries,raw,pint,water-bath,1001-3000 ft,20,
  berries,raw,pint,dial-gauge,2001-4000 ft,8,7 psi
  plums,raw,pint,water-bath,1001-3000 ft,25,

  """

const three_canners = two_canners + "small pot,water-bath,pint,4\n"

test "a line's jars go in the canner that it names, and the others go where they would have"
    with scenarios {
  jars = """
    fruit,pack,size,count,canner
    peaches,hot,pint,10,
    peaches,hot,pint,9,big pot
    berries,raw,pint,4,big pot

    """
  stdout = """
    23 jars in 3 loads, 0 refused.
    Times and pressures are already adjusted for 2500 ft.
    tall cooker: 10 jars in 1 load, 10 minutes of processing.
    big pot: 13 jars in 2 loads, 45 minutes of processing.

    Load 1, in tall cooker: dial-gauge at 7 psi for 10 minutes
      10 x pint, peaches, hot pack

    Load 2, in big pot: water-bath for 25 minutes
      9 x pint, peaches, hot pack

    Load 3, in big pot: water-bath for 20 minutes
      4 x pint, berries, raw pack

    """
  with_files(jars, orchard, three_canners, () => {
    expect run_command(with_canners) == CommandResult { stdout }
  })
}

test "lines that end up in one canner are added together, however they name it" with scenarios {
  jars = """
    canner,fruit,pack,size,count
     Tall  COOKER ,peaches,hot,quart,3
    ,peaches,preheated,quart,2
    tall cooker,peaches,hot,quart,4

    """
  stdout = """
    9 jars in 2 loads, 0 refused.
    Times and pressures are already adjusted for 2500 ft.
    tall cooker: 9 jars in 2 loads, 20 minutes of processing.

    Load 1, in tall cooker: dial-gauge at 7 psi for 10 minutes
      7 x quart, peaches, hot pack

    Load 2, in tall cooker: dial-gauge at 7 psi for 10 minutes
      2 x quart, peaches, hot pack

    """
  with_files(jars, orchard, three_canners, () => {
    expect run_command(with_canners) == CommandResult { stdout }
  })
}

test "a canner's loads are ordered by just the lines that went to it, and are shared as usual"
    with scenarios {
  jars = """
    fruit,pack,size,count,canner
    peaches,hot,pint,2,
    berries,raw,pint,3,big pot
    plums,raw,pint,4,
    quinces,raw,pint,2,
    peaches,hot,pint,5,big pot

    """
  stdout = """
    14 jars in 3 loads, 2 refused.
    Times and pressures are already adjusted for 2500 ft.
    tall cooker: 2 jars in 1 load, 10 minutes of processing.
    big pot: 12 jars in 2 loads, 45 minutes of processing.

    Load 1, in tall cooker: dial-gauge at 7 psi for 10 minutes
      2 x pint, peaches, hot pack

    Load 2, in big pot: water-bath for 20 minutes
      3 x pint, berries, raw pack

    Load 3, in big pot: water-bath for 25 minutes
      4 x pint, plums, raw pack
      5 x pint, peaches, hot pack

    Refused, and not in any load:
      2 x pint, quinces, raw pack: the tables don't cover this fruit

    """
  with_files(jars, orchard, three_canners, () => {
    expect run_command(with_canners) == CommandResult { exit_code: 1, stdout }
  })
}

test "naming a canner on one line doesn't move another line's jars" with scenarios {
  jars = """
    fruit,pack,size,count,canner
    plums,raw,pint,5,small pot
    plums,raw,pint,9,

    """
  stdout = """
    14 jars in 3 loads, 0 refused.
    Times and pressures are already adjusted for 2500 ft.
    big pot: 9 jars in 1 load, 25 minutes of processing.
    small pot: 5 jars in 2 loads, 50 minutes of processing.

    Load 1, in big pot: water-bath for 25 minutes
      9 x pint, plums, raw pack

    Load 2, in small pot: water-bath for 25 minutes
      4 x pint, plums, raw pack

    Load 3, in small pot: water-bath for 25 minutes
      1 x pint, plums, raw pack

    """
  with_files(jars, orchard, three_canners, () => {
    expect run_command(with_canners) == CommandResult { stdout }
  })
}

test "jars are refused if the canner that they name doesn't suit them" with scenarios {
  jars = """
    fruit,pack,size,count,canner
    plums,raw,pint,1,tall cooker
    quinces,raw,pint,2,big pot
    peaches,hot,quart,3,small pot
    plums,raw,pint,4,
    quinces,raw,pint,5,

    """
  stdout = """
    4 jars in 1 load, 11 refused.
    Times and pressures are already adjusted for 2500 ft.
    big pot: 4 jars in 1 load, 25 minutes of processing.

    Load 1, in big pot: water-bath for 25 minutes
      4 x pint, plums, raw pack

    Refused, and not in any load:
      1 x pint, plums, raw pack: these jars need a water-bath canner that holds pint jars, and tall cooker isn't one
      7 x pint, quinces, raw pack: the tables don't cover this fruit
      3 x quart, peaches, hot pack: these jars need a water-bath or dial-gauge canner that holds quart jars, and small pot isn't one

    """
  with_files(jars, orchard, three_canners, () => {
    expect run_command(with_canners) == CommandResult { exit_code: 1, stdout }
  })
}

test "a name that isn't in the canners file stops the run" with scenarios {
  jars = """
    fruit,pack,size,count,canner
    peaches,hot,pint,2,big pot
    berries,raw,pint,3,bigpot
    peaches,hot,pint,1,kettle

    """
  with_files(jars, orchard, three_canners, () => {
    expect run_command(with_canners) == stopped("jars.csv:3: \"bigpot\" isn't in the canners file")
  })
}

test "without --canners, the canner column has to be blank" with scenarios {
  command = "jars.csv --table tables.csv --altitude 2500ft --holds pint=9"
  jars = "fruit,pack,size,count,canner\nplums,raw,pint,2,\nplums,raw,pint,3,"
  stdout = """
    5 jars in 1 load, 0 refused.
    Times and pressures are already adjusted for 2500 ft.

    Load 1: water-bath for 25 minutes
      5 x pint, plums, raw pack

    """
  with_files(jars + "\n", orchard, () => {
    expect run_command(command) == CommandResult { stdout }

    write_file("jars.csv", jars + "big pot\n")
    expect run_command(command)
      == stopped("jars.csv:3: \"big pot\" can't be picked without --canners")
  })
}

test "the help mentions the canner column" with scenarios {
  with_files("", "", () => {
    expect run_command("--help").stdout.contains("an optional canner column")
  })
}

const with_holds = "jars.csv --table tables.csv --altitude 2500ft --holds pint=9"
const four_peaches = "fruit,pack,size,count\npeaches,hot,pint,4\n"
const noted_header = "fruit,pack,size,method,altitude,minutes,add_minutes,pressure,note\n"

test "an adjustment isn't taken for the whole time or pressure" with scenarios {
  (rows, message) = each(
    (
      "peaches,hot,pint,water-bath,0-1000 ft,20,,,\npeaches,hot,pint,water-bath,1001-3000 ft,+5,,,\n",
      "minutes can't have a plus sign, as in \"+5\": give the time, and put what's added under add_minutes",
    ),
    (
      "peaches,hot,pint,dial-gauge,0-2000 ft,10,,6 psi,\npeaches,hot,pint,dial-gauge,2001-4000 ft,10,,+2 psi,\n",
      "pressure can't have a plus sign, as in \"+2 psi\": give the whole pressure at this altitude",
    ),
  )
  with_files(four_peaches, noted_header + rows, () => {
    expect run_command(with_holds) == stopped("tables.csv:3: {message}")
    expect run_command(with_holds.replace("2500ft", "0ft")) == stopped("tables.csv:3: {message}")
  })
}

test "added minutes that were typed under note aren't lost" with scenarios {
  table = noted_header + "peaches,hot,pint,water-bath,0-3000 ft,20,,,5\n"
  with_files(four_peaches, table, () => {
    expect run_command(with_holds) == stopped(
      "tables.csv:2: note can't be just a number, as in \"5\": "
        + "put added minutes under add_minutes, or add a word to the note"
    )
  })
}

test "a number is still a good note in the jars and canners files" with scenarios {
  jars = "fruit,pack,size,count,note\npeaches,hot,pint,4,5\n"
  canners = "canner,method,size,count,note\nbig pot,water-bath,pint,9,+5\n"
  with_files(jars, orchard, canners, () => {
    run = run_command(with_canners)
    expect run.exit_code == 0
    expect run.stdout.ends_with("water-bath for 25 minutes\n  4 x pint, peaches, hot pack\n")
  })
}

test "a pressure in the wrong unit stops the run, even if no jar needs it" with scenarios {
  (rows, message) = each(
    (
      "peaches,hot,pint,dial-gauge,0-3000 ft,10,,11 kPa,\n",
      "2: a pressure under 30 must be in psi, not \"11 kPa\"",
    ),
    (
      "peaches,hot,pint,water-bath,0-3000 ft,25,,,\npears,hot,pint,dial-gauge,0-3000 ft,10,,30 psi,\n",
      "3: a pressure of 30 or more must be in kPa, not \"30 psi\"",
    ),
  )
  with_files(four_peaches, noted_header + rows, () => {
    expect run_command(with_holds) == stopped("tables.csv:{message}: check its number and unit")
  })
}

test "a table that only comes close to those slips is planned" with scenarios {
  jars = "fruit,pack,size,count,note\npeaches,hot,pint,4,5\npears,hot,pint,3,\nplums,raw,pint,2,\n"
  table = noted_header
    + ",,,,,,,,2027\n"
    + "peaches,hot,pint,water-bath,0-3000 ft,20,+5,,page 5\n"
    + "pears,hot,pint,dial-gauge,0-3000 ft,10,,29.99 psi,\n"
    + "plums,raw,pint,dial-gauge,0-3000 ft,10,,30 kPa,"
  stdout = """
    9 jars in 3 loads, 0 refused.
    Times and pressures are already adjusted for 2500 ft.

    Load 1: water-bath for 25 minutes
      4 x pint, peaches, hot pack

    Load 2: dial-gauge at 29.99 psi for 10 minutes
      3 x pint, pears, hot pack

    Load 3: dial-gauge at 30 kPa for 10 minutes
      2 x pint, plums, raw pack

    """
  with_files(jars, table, () => { expect run_command(with_holds) == CommandResult { stdout } })
}

test "a line that looks blank is passed over in any file, and still counts" with scenarios {
  jars = "fruit,pack,size,count\npeaches,hot,pint,4\n\u{a0}\npears,hot,pint,3\n  "
  table = " \nfruit,pack,size,method,altitude,minutes\n"
    + "peaches,hot,pint,water-bath,0-3000 ft,25\n"
    + "pears,hot,pint,water-bath,0-3000 ft,25\n"
    + "\t\n"
    + "pears,hot,pint,water-bath,0-3000 ft,30\n"
  canners = "canner,method,size,count\r\n \t \r\nbig pot,water-bath,pint,9\r\n"
  stdout = """
    4 jars in 1 load, 3 refused.
    Times and pressures are already adjusted for 2500 ft.
    big pot: 4 jars in 1 load, 25 minutes of processing.

    Load 1, in big pot: water-bath for 25 minutes
      4 x pint, peaches, hot pack

    Refused, and not in any load:
      3 x pint, pears, hot pack: the rows at tables.csv:4 and tables.csv:6 give different settings

    """
  with_files(jars, table, canners, () => {
    expect run_command(with_canners) == CommandResult { exit_code: 1, stdout }
  })
}

test "a pasted band, method or pressure is read as it looks" with scenarios {
  jars = "fruit,pack,size,count\npeaches,hot,pint,4\npears,hot,pint,3\nplums,raw,pint,2\n"
  table = noted_header
    + "peaches,hot,pint,water-bath,0\u{2013}1000 ft,20,,,\n"
    + "peaches,hot,pint,wa\u{ad}ter-bath,1001\u{2013}3000\u{a0}ft,25,,,\n"
    + "pears,hot,pint,dial\u{2013}gauge,up\u{a0}to\u{a0}3000\u{a0}ft,10,,11\u{a0}psi,\n"
    + "plums,raw,pint,dial-gauge,0-\u{200b}3000 ft,10,,11 psi,\n"
  canners =
    "canner,method,size,count\ntall cooker,dial-gauge,pint,10\nbig pot,water\u{a0}bath,pint,9\n"
  stdout = """
    9 jars in 2 loads, 0 refused.
    Times and pressures are already adjusted for 2500 ft.
    tall cooker: 5 jars in 1 load, 10 minutes of processing.
    big pot: 4 jars in 1 load, 25 minutes of processing.

    Load 1, in tall cooker: dial-gauge at 11 psi for 10 minutes
      3 x pint, pears, hot pack
      2 x pint, plums, raw pack

    Load 2, in big pot: water-bath for 25 minutes
      4 x pint, peaches, hot pack

    """
  with_files(jars, table, canners, () => {
    expect run_command(with_canners) == CommandResult { stdout }
  })
}

test "pasted text is only made plain in a file's band, method or pressure" with scenarios {
  table = noted_header + "star-plums,hot,pint,steam,0-3000 ft,20,,,\n"
  with_files("fruit,pack,size,count\nstar\u{2013}plums,hot,pint,4\n", table, () => {
    expect run_command(with_holds).stdout.ends_with("the tables don't cover this fruit\n")
    expect run_command("{with_holds} --altitude 2500\u{a0}ft") == stopped(
      "--altitude must be a whole number with a unit, such as 1200ft or 365m (see --help)"
    )
  })
}

// The rest compares the whole command, from the files' text to the printed plan, with a plain
// reading of the rules. The model calls none of the program's code, and has so few values that
// rows and jars often match, overlap and disagree.
type Fruit = figs | plums
type Pack = hot | raw
type Level = Int where 0 <= it <= 2
type Few = Int where 1 <= it <= 9

table JarSize | twelfths: Int {
  pint        | 3
  quart       | 4
  gallon      | 13  // The canner doesn't hold these.
}

table Way | method: Str  | pressure: Str {
  boil    | "water-bath" | ""
  low     | "dial-gauge" | "5 psi"
  high    | "dial-gauge" | "10 psi"
  metric  | "dial-gauge" | "34.47 kPa"  // This is 5 psi, but pressures aren't converted.
}

data Sort { fruit: Fruit, pack: Pack, size: JarSize }

data Process {
  sort: Sort,
  way: Way,
  is_longer: Bool,
  added: Level,
  bottom: Level,
  is_in_first: Bool,
}

type Processes = List<Process> where it.size <= 16
type Harvest = List<(Sort, Few)> where it.size <= 8
type Outcome = loaded(Text) | refused(Text)

const both_tables = "jars.csv --table tables.csv --table more.csv"

fn Process.minutes(self) -> Int {
  if @is_longer { 11 } else { 10 }
}

fn Process.csv_line(self) -> Text {
  "{@sort.fruit},{@sort.pack},{@sort.size},{@way.method},{@bottom}-{@bottom + 1} ft,"
    + "{@minutes()},{@added},{@way.pressure}\n"
}

fn Process.heading(self) -> Text {
  pressure = if @way == :boil { "" } else { " at {@way.pressure}" }
  "{@way.method}{pressure} for {@minutes() + @added} minutes"
}

// Each row comes with its file and line.
fn outcome_for(sort: Sort, rows: [(Process, Text)], feet: Int, method: Str?) -> Outcome {
  var left = rows.filter(((row, _)) => row.sort.fruit == sort.fruit)
  if left.is_empty() { return :refused("the tables don't cover this fruit") }

  left.retain(((row, _)) => row.sort.pack == sort.pack)
  if left.is_empty() {
    return :refused("the tables don't cover {sort.pack} pack for this fruit")
  }

  left.retain(((row, _)) => row.sort.size == sort.size)
  if left.is_empty() {
    return :refused("the tables don't cover {sort.size} jars for this fruit and pack")
  }

  no_process = "the tables have no {method else ""} process for these jars"
  if method is not none and left.all(((row, _)) => method != row.way.method) {
    return :refused(no_process)
  }

  left.retain(((row, _)) => feet == row.bottom or feet == row.bottom + 1)
  if left.is_empty() {
    return :refused("the tables don't cover these jars at {feet} ft")
  }

  left.retain(((row, _)) => method is none or method == row.way.method)
  (first, origin) = left.first() else return :refused("{no_process} at {feet} ft")
  for (row, other_origin) in left {
    if row.way.method != first.way.method {
      return :refused(
        "the tables give {first.way.method} and {row.way.method}, so choose with --method"
      )
    }

    if row.heading() != first.heading() {
      return :refused("the rows at {origin} and {other_origin} give different settings")
    }
  }

  if sort.size == :gallon {
    return :refused("--holds doesn't say how many gallon jars the canner holds")
  }

  :loaded(first.heading())
}

// What a cook would take from a printed plan: what happens to how many of which jars, and each
// load's settings and how full it is.
data Reading { jars: Map<(Text, Outcome), Int>, loads: List<(Text, Int)> }

fn read_plan(stdout: Str) -> Reading {
  var reading = Reading { jars: Map(), loads: [] }, is_refusing = false
  for line in stdout.lines() {
    if line.strip_prefix("Load {reading.loads.size + 1}: ") is some(heading) {
      reading.loads.push((heading, 0))
    }

    if line == "Refused, and not in any load:" { is_refusing = true }
    (digits, some(rest)) =
      (line.strip_prefix("  ") else continue).cut_text(" x ") else panic("jars have a count")
    count = digits.to_int() else panic("that's a count")
    (label, reason) = rest.cut_text(": ")
    if is_refusing {
      reading.jars.get_or_insert((label, :refused(reason else "")), 0) += count
    } else {
      edit load = reading.loads[reading.loads.size - 1]
      load.1 += count * (JarSize.from_name(label.cut(',').0) else panic("that's a size")).twelfths
      reading.jars.get_or_insert((rest, :loaded(load.0)), 0) += count
    }
  }

  reading
}

// Writes both tables. Returns each row with its file and line.
fn write_tables(processes: [Process]) -> List<(Process, Text)> {
  var rows = List<(Process, Text)>()
  for name in ["tables.csv", "more.csv"] {
    own = processes.filter(process => process.is_in_first == (name == "tables.csv"))
    write_file(name, header + own.map(process => process.csv_line()).join(""))
    for at, process in own { rows.push((process, "{name}:{at + 2}")) }
  }

  rows
}

fn write_jars(harvest: [(Sort, Few)]) {
  lines = harvest.map(((sort, count)) => "{count},{sort.size},{sort.pack},{sort.fruit}\n")
  write_file("jars.csv", "count,size,pack,fruit\n" + lines.join(""))
}

fn check_against_model(harvest: [(Sort, Few)], processes: [Process], feet: Int, method: Str?) {
  rows = write_tables(processes)
  var jars = Map<(Text, Outcome), Int>(), headings = List<Text>()
  var loaded = 0, refused = 0
  for (sort, count) in harvest {
    outcome = outcome_for(sort, rows, feet, method)
    jars.get_or_insert(("{sort.size}, {sort.fruit}, {sort.pack} pack", outcome), 0) += count
    match outcome {
      :loaded(heading) => {
        headings.push_unique(heading)
        loaded += count
      }
      :refused(_) => refused += count
    }
  }

  write_jars(harvest)
  choice = if method is some(name) { "--method {name}" } else { "" }
  run = run_command("{both_tables} --holds pint=4 --holds quart=3 --altitude {feet}ft {choice}")
  expect (run.exit_code, run.stderr) == (if refused == 0 { 0 } else { 1 }, "")

  reading = read_plan(run.stdout)
  expect reading.jars == jars
  expect reading.loads.all(((_, twelfths)) => 1 <= twelfths <= 12)
  expect reading.loads.chunks_by(load => load.0).map(same => same[0].0) == headings
  totals = "{loaded.with_noun("jar", "jars")} in {reading.loads.size.with_noun("load", "loads")}"
  expect run.stdout.starts_with("{totals}, {refused} refused.\n")
}

test "the printed plan is what a plain reading of the files gives" (
  harvest: Harvest,
  processes: Processes,
  feet: Level,
  chosen: Way?,
) with scenarios {
  with_files("", "", () => check_against_model(harvest, processes, feet, chosen?.method))
}

test "two kinds of jar share a load only if their settings match in every way" with scenarios {
  figs = Process {
    sort: Sort { fruit: :figs, pack: :hot, size: :pint },
    way: each(Way.all),
    is_longer: true,
    added: 0,
    bottom: 0,
    is_in_first: true,
  }

  plums = Process {
    sort: Sort { fruit: :plums, pack: :raw, size: :quart },
    way: each(Way.all),
    is_longer: false,
    added: Level(each(0..=2)),
    bottom: 0,
    is_in_first: false,
  }

  with_files(
    "",
    "",
    () => check_against_model(
      [(plums.sort, 4), (figs.sort, 5), (plums.sort, 1)],
      [figs, plums],
      1,
      none,
    ),
  )
}

// With --canners, the model does what the owner did by hand: it splits the jars among the canners,
// plans each share with --holds and --method, and adds up the times.
type Pot = red | green | blue
data PotLine { pot: Pot, size: JarSize, count: Few }
type PotLines = List<PotLine> where 1 <= it.size <= 8
data OwnPot { pot: Pot, method: Text, holds: Map<JarSize, Few> }
data JarLine { sort: Sort, count: Few, named: Pot? }
type Routing = to(Pot) | refused(Text)

fn write_canners(lines: [PotLine], ways: [Way; 3]) -> List<OwnPot> {
  var text = "size,count,method,canner\n", canners = Map<Pot, OwnPot>()
  for line in lines {
    method = ways[Int(line.pot)].method
    edit owned = canners.get_or_insert(line.pot, OwnPot { pot: line.pot, method, holds: Map() })
    if owned.holds.has(line.size) { continue }
    owned.holds[line.size] = line.count
    text.add("{line.size},{line.count},{method},{line.pot}\n")
  }

  write_file("canners.csv", text)
  canners.values()
}

fn write_jar_lines(harvest: [JarLine]) {
  lines = harvest.map(line => {
    "{line.named?.name else ""},{line.count},{line.sort.size},{line.sort.pack},{line.sort.fruit}\n"
  })

  write_file("jars.csv", "canner,count,size,pack,fruit\n" + lines.join(""))
}

fn route(line: JarLine, rows: [(Process, Text)], feet: Int, canners: [OwnPot]) -> Routing {
  sort = line.sort
  covering = rows.filter(((row, _)) => row.sort == sort and row.bottom <= feet <= row.bottom + 1)
  if covering.is_empty() {
    :refused(reason) = outcome_for(sort, rows, feet, none) else panic("no row covers it")
    return :refused(reason)
  }

  for owned in canners {
    if line.named is some(pot) and pot != owned.pot { continue }
    own = covering.filter(((row, _)) => row.way.method == owned.method)
    if own.is_empty() or not owned.holds.has(sort.size) { continue }
    (_, other) =
      own.first_where(((row, _)) => row.heading() != own[0].0.heading()) else return :to(owned.pot)
    return :refused("the rows at {own[0].1} and {other} give different settings")
  }

  methods =
    ["water-bath", "dial-gauge"].filter(name => covering.any(((row, _)) => row.way.method == name))
  need = "these jars need a {methods.join(" or ")} canner that holds {sort.size} jars"
  :refused(if line.named is some(pot) { "{need}, and {pot} isn't one" } else { need })
}

// Each load's text, from its settings on.
fn loads_alone(owned: OwnPot, share: [(Sort, Few)], feet: Int) -> List<Text> {
  write_jars(share)
  holds = owned.holds.map((size, count) => "--holds {size}={count}").join(" ")
  run = run_command("{both_tables} --altitude {feet}ft --method {owned.method} {holds}")
  expect run.exit_code == 0
  run.stdout.split_text("\nLoad ")
    .list()[1..]
    .map(load => "{load.cut_text(": ").1 else panic("a heading")}")
}

fn minutes_of(load: Str) -> Int {
  (load.cut_text(" for ").1 else panic("a time")).cut(' ').0.to_int() else panic("a number")
}

fn plan_by_hand(
  harvest: [JarLine],
  rows: [(Process, Text)],
  feet: Int,
  canners: [OwnPot],
) -> CommandResult {
  var totals = "", loads = "", load_count = 0, loaded = 0
  for owned in canners {
    share = harvest
      .filter(line => route(line, rows, feet, canners) == :to(owned.pot))
      .map(line => (line.sort, line.count))
    if share.is_empty() { continue }
    own = loads_alone(owned, share, feet)
    count = share.sum(line => line.1)
    totals.add("{owned.pot}: {count.with_noun("jar")} in {own.size.with_noun("load")}, ")
    totals.add("{own.sum(load => minutes_of(load)).with_commas()} minutes of processing.\n")
    loaded += count
    for load in own {
      load_count += 1
      loads.add("\nLoad {load_count}, in {owned.pot}: {load}")
    }
  }

  var refusals = Map<Text, Int>()
  for line in harvest {
    if route(line, rows, feet, canners) is :refused(reason) {
      JarLine { sort, count, .. } = line
      refusals.get_or_insert("{sort.size}, {sort.fruit}, {sort.pack} pack: {reason}", 0) += count
    }
  }

  refused = refusals.values().sum()
  var stdout = "{loaded.with_noun("jar")} in {load_count.with_noun("load")}, {refused} refused.\n"
  if loaded > 0 {
    stdout.add("Times and pressures are already adjusted for {feet} ft.\n{totals}{loads}")
  } else if refused > 0 {
    stdout.add("The tables were searched for your canners at {feet} ft.\n")
  }

  if refused > 0 { stdout.add("\nRefused, and not in any load:\n") }
  for line, count in refusals { stdout.add("  {count} x {line}\n") }
  CommandResult { exit_code: if refused == 0 { 0 } else { 1 }, stdout }
}

test "a plan across canners is what splitting the jars by hand gives" (
  harvest: Harvest,
  processes: Processes,
  usual_ways: List<Way>,
  feet: Level,
  lines: PotLines,
  ways: [Way; 3],
) with scenarios {
  // These rows make it likely that several canners get a share.
  for_jars = harvest.first_items(usual_ways.size).map(line => line.0)
  added = List.filled_by(for_jars.size, at => Process {
    sort: for_jars[at],
    way: usual_ways[at],
    is_longer: false,
    added: 0,
    bottom: feet,
    is_in_first: false,
  })

  with_files("", "", () => {
    rows = write_tables(processes + added)
    unnamed = harvest.map(((sort, count)) => JarLine { sort, count, named: none })
    expected = plan_by_hand(unnamed, rows, feet, write_canners(lines, ways))
    write_jars(harvest)
    expect run_command("{both_tables} --altitude {feet}ft --canners canners.csv") == expected
  })
}

// So few kinds of jar that one is often on several lines.
data PickedLine { fruit: Fruit, is_quart: Bool, count: Few, pick: Level? }
type PickedLines = List<PickedLine> where it.size <= 10
type FewProcesses = List<Process> where it.size <= 4

fn PickedLine.sort(self) -> Sort {
  Sort { fruit: @fruit, pack: :hot, size: if @is_quart { :quart } else { :pint } }
}

test "a plan with picked canners is what splitting the jars by hand gives" (
  picked: PickedLines,
  processes: FewProcesses,
  feet: Level,
  lines: PotLines,
  ways: [Way; 3],
) with scenarios {
  // Both methods cover the jars, apart from plums under pressure, so most have a choice of canner.
  added = picked.flat_map(line => {
    covered: List<Way> = if line.fruit == :figs { [:boil, :low] } else { [:boil] }
    covered.map(way => Process {
      sort: line.sort(),
      way,
      is_longer: false,
      added: 0,
      bottom: feet,
      is_in_first: false,
    })
  })

  with_files("", "", () => {
    rows = write_tables(processes + added)
    canners = write_canners(lines, ways)
    harvest = picked.map(line => JarLine {
      sort: line.sort(),
      count: line.count,
      named: line.pick.map(at => canners[at % canners.size].pot),
    })

    expected = plan_by_hand(harvest, rows, feet, canners)
    write_jar_lines(harvest)
    expect run_command("{both_tables} --altitude {feet}ft --canners canners.csv") == expected
  })
}

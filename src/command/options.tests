// The options, their mistakes and the help.
import server/scenarios { CommandResult, run_command, write_file }
import ../main {
  boiling, figs_and_peaches, figs_and_plums, pressing, stopped, two_canners, two_methods, usual,
  with_canners, with_files,
}

test "nothing is assumed about the altitude, the tables or the canner" with scenarios {
  with_files(figs_and_plums, boiling, () => {
    expect run_command(usual) == stopped("--altitude is needed (see --help)")
    expect run_command("jars.csv --altitude 0m --holds pint=9")
      == stopped("--table is needed (see --help)")
    expect run_command("jars.csv --altitude 0m --table tables.csv")
      == stopped("--holds is needed (see --help)")
  })
}

test "a mistake in the options stops the run" with scenarios {
  (options, message) = each(
    ("5", "--altitude must be a whole number with a unit, such as 1200ft or 365m (see --help)"),
    (
      "5000 --altitude 5m",
      "--altitude must be a whole number with a unit, such as 1200ft or 365m (see --help)",
    ),
    (
      "5m --method oven",
      "--method has to be one of water-bath, steam, dial-gauge, weighted-gauge (see --help)",
    ),
    (
      "5m --method oven --method steam",
      "--method has to be one of water-bath, steam, dial-gauge, weighted-gauge (see --help)",
    ),
    ("5m --holds cup=0", "--holds: must be at least 1 (see --help)"),
    ("5m --holds pint=20", "--holds gives pint twice"),
    ("5m --holds =3", "--holds takes NAME=VALUE (see --help)"),
    ("5m --holds ' =3'", "--holds needs a size's name, as in pint=9"),
    (
      "5m --holds cup=9223372036854775783",
      "the counts in --holds are too large to combine exactly",
    ),
  )
  with_files(figs_and_plums, boiling, () => {
    expect run_command("{usual} --altitude {options}") == stopped(message)
  })
}

test "the last --altitude counts, whether it's higher or lower" with scenarios {
  (first, last, minutes) = each(("0ft", "2000ft", 25), ("2000ft", "0ft", 20))
  with_files(figs_and_plums, boiling, () => {
    run = run_command("{usual} --altitude {first} --altitude {last}")
    expect run == run_command("{usual} --altitude {last}")
    expect run.stdout.contains("adjusted for {last.replace("ft", " ft")}.\n")
    expect run.stdout.contains("Load 1: water-bath for {minutes} minutes\n")
  })
}

test "the last --method counts" with scenarios {
  (first, last) = each(("water-bath", "dial-gauge"), ("dial-gauge", "water-bath"))
  with_files(figs_and_plums, boiling, () => {
    write_file("more.csv", pressing)
    both = "{usual} --table more.csv --altitude 0ft"
    run = run_command("{both} --method {first} --method {last}")
    expect run == run_command("{both} --method {last}")
    expect run.stdout.contains("Load 1: {last} ") and not run.stdout.contains(first)
  })
}

test "refusals go by the last --altitude and the last --method" with scenarios {
  jars = """
    fruit,pack,size,count
    peaches,hot,pint,4
    pears,hot,pint,3

    """
  table = """
    fruit,pack,size,method,altitude,minutes,add_minutes,pressure
    peaches,hot,pint,water-bath,0-1000 ft,20,,
    peaches,hot,pint,dial-gauge,0-2000 ft,10,,6 psi
    pears,hot,pint,dial-gauge,0-2000 ft,10,,6 psi

    """
  stdout = """
    0 jars in 0 loads, 7 refused.
    The tables were searched for water-bath at 1500 ft.

    Refused, and not in any load:
      4 x pint, peaches, hot pack: the tables have no water-bath process for these jars at 1500 ft
      3 x pint, pears, hot pack: the tables have no water-bath process for these jars

    """
  options =
    "--altitude 0ft --altitude 1500ft --method dial-gauge --method water-bath --holds pint=9"
  with_files(jars, table, () => {
    expect run_command("jars.csv --table tables.csv {options}")
      == CommandResult { exit_code: 1, stdout }
  })
}

test "--canners is given once, and in place of --holds and --method" with scenarios {
  (options, message) = each(
    ("--method water-bath", "--canners can't be used with --holds or --method"),
    ("--holds pint=9", "--canners can't be used with --holds or --method"),
    ("--canners canners.csv", "--canners was given twice"),
    ("--canners=absent", "--canners was given twice"),
  )
  with_files(figs_and_peaches, two_methods, two_canners, () => {
    expect run_command("{with_canners} {options}") == stopped("{message} (see --help)")
    expect run_command("{options} {with_canners}") == stopped("{message} (see --help)")
  })
}

test "the help shows --canners" with scenarios {
  with_files("", "", () => {
    expect run_command("--help").stdout.contains("\n  --canners FILE ")
  })
}

test "the help mentions the canner column" with scenarios {
  with_files("", "", () => {
    expect run_command("--help").stdout.contains("an optional canner column")
  })
}

// Plans for the one canner that --holds describes.
import server/scenarios { CommandResult, run_command, write_file }
import ../main { boiling, figs_and_plums, header, pressing, usual, with_files }

test "jars share a load when their times match after the adjustment" with scenarios {
  stdout = """
    12 jars in 2 loads, 0 refused.
    Times and pressures are already adjusted for 500 m.

    Load 1: water-bath for 25 minutes
      2 x quart, plums, raw pack
      6 x pint, figs, hot pack

    Load 2: water-bath for 25 minutes
      4 x pint, figs, hot pack

    """
  with_files(figs_and_plums, boiling, () => {
    expect run_command("{usual} --altitude 500m") == CommandResult { stdout }
    expect run_command("{usual} --altitude 500ft").stdout.starts_with("12 jars in 3 loads")
  })
}

test "a refusal makes the exit code 1, and the other jars are still planned" with scenarios {
  stdout = """
    10 jars in 2 loads, 2 refused.
    Times and pressures are already adjusted for 3001 ft.

    Load 1: dial-gauge at 7 psi for 8 minutes
      9 x pint, figs, hot pack

    Load 2: dial-gauge at 7 psi for 8 minutes
      1 x pint, figs, hot pack

    Refused, and not in any load:
      2 x quart, plums, raw pack: the tables don't cover these jars at 3001 ft

    """
  with_files(figs_and_plums, boiling, () => {
    write_file("more.csv", pressing)
    expect run_command("{usual} --table more.csv --altitude 3001ft")
      == CommandResult { exit_code: 1, stdout }
  })
}

test "--method chooses between two processes for one jar" with scenarios {
  with_files(figs_and_plums, boiling, () => {
    write_file("more.csv", pressing)
    both = "{usual} --table more.csv --altitude 0ft"
    expect run_command(both).stdout.contains("give water-bath and dial-gauge, so choose")
    expect run_command("{both} --method water-bath") == run_command("{usual} --altitude 0ft")
  })
}

test "tables that disagree are named by file and line" with scenarios {
  with_files(figs_and_plums, boiling, () => {
    write_file("more.csv", header + "plums,raw,quart,water-bath,0-1000 ft,20,,\n")
    expect run_command("{usual} --table more.csv --altitude 0ft").stdout
      .contains("raw pack: the rows at tables.csv:4 and more.csv:2 give different settings\n")
  })
}

test "a plan with no loads still shows the altitude and method that it used" with scenarios {
  (options, method) = each(("", "any method"), ("--method steam --method dial-gauge", "dial-gauge"))
  stdout = """
    0 jars in 0 loads, 1 refused.
    The tables were searched for {method} at 9 m.

    Refused, and not in any load:
      1 x pint, pears, raw pack: the tables don't cover this fruit

    """
  jars = "fruit,pack,size,count\npears,raw,pint,1\n"
  with_files(jars, boiling, () => {
    expect run_command("{usual} --altitude 0ft --altitude 9m {options}")
      == CommandResult { exit_code: 1, stdout }
  })
}

// Slips in copying a table, which could give too short a time or too low a pressure.
import server/scenarios { CommandResult, run_command }
import ../main {
  four_peaches, noted_header, orchard, stopped, with_canners, with_files, with_holds,
}

test "an adjustment isn't taken for the whole time or pressure" with scenarios {
  (rows, message) = each(
    (
      "peaches,hot,pint,water-bath,0-1000 ft,20,,,\npeaches,hot,pint,water-bath,1001-3000 ft,+5,,,\n",
      "minutes can't have a plus sign, as in \"+5\": give the time, and put what's added under add_minutes",
    ),
    (
      "peaches,hot,pint,dial-gauge,0-2000 ft,10,,6 psi,\npeaches,hot,pint,dial-gauge,2001-4000 ft,10,,+2 psi,\n",
      "pressure can't have a plus sign, as in \"+2 psi\": give the whole pressure at this altitude",
    ),
  )
  with_files(four_peaches, noted_header + rows, () => {
    expect run_command(with_holds) == stopped("tables.csv:3: {message}")
    expect run_command(with_holds.replace("2500ft", "0ft")) == stopped("tables.csv:3: {message}")
  })
}

test "added minutes that were typed under note aren't lost" with scenarios {
  table = noted_header + "peaches,hot,pint,water-bath,0-3000 ft,20,,,5\n"
  with_files(four_peaches, table, () => {
    expect run_command(with_holds) == stopped(
      "tables.csv:2: note can't be just a number, as in \"5\": "
        + "put added minutes under add_minutes, or add a word to the note"
    )
  })
}

test "a number is still a good note in the jars and canners files" with scenarios {
  jars = "fruit,pack,size,count,note\npeaches,hot,pint,4,5\n"
  canners = "canner,method,size,count,note\nbig pot,water-bath,pint,9,+5\n"
  with_files(jars, orchard, canners, () => {
    run = run_command(with_canners)
    expect run.exit_code == 0
    expect run.stdout.ends_with("water-bath for 25 minutes\n  4 x pint, peaches, hot pack\n")
  })
}

test "a pressure in the wrong unit stops the run, even if no jar needs it" with scenarios {
  (rows, message) = each(
    (
      "peaches,hot,pint,dial-gauge,0-3000 ft,10,,11 kPa,\n",
      "2: a pressure under 30 must be in psi, not \"11 kPa\"",
    ),
    (
      "peaches,hot,pint,water-bath,0-3000 ft,25,,,\npears,hot,pint,dial-gauge,0-3000 ft,10,,30 psi,\n",
      "3: a pressure of 30 or more must be in kPa, not \"30 psi\"",
    ),
  )
  with_files(four_peaches, noted_header + rows, () => {
    expect run_command(with_holds) == stopped("tables.csv:{message}: check its number and unit")
  })
}

test "a wrong unit is reported ahead of a number under note, as if typed plainly" with scenarios {
  table = noted_header + "peaches,hot,pint,dial-gauge,0-3000 ft,10,,11.0\u{a0}KPA,5\n"
  with_files(four_peaches, table, () => {
    expect run_command(with_holds) == stopped(
      "tables.csv:2: a pressure under 30 must be in psi, not \"11.0 KPA\": "
        + "check its number and unit"
    )
  })
}

test "a table that only comes close to those slips is planned" with scenarios {
  jars = "fruit,pack,size,count,note\npeaches,hot,pint,4,5\npears,hot,pint,3,\nplums,raw,pint,2,\n"
  table = noted_header
    + ",,,,,,,,2027\n"
    + "peaches,hot,pint,water-bath,0-3000 ft,20,+5,,page 5\n"
    + "pears,hot,pint,dial-gauge,0-3000 ft,10,,29.99 psi,\n"
    + "plums,raw,pint,dial-gauge,0-3000 ft,10,,30 kPa,"
  stdout = """
    9 jars in 3 loads, 0 refused.
    Times and pressures are already adjusted for 2500 ft.

    Load 1: water-bath for 25 minutes
      4 x pint, peaches, hot pack

    Load 2: dial-gauge at 29.99 psi for 10 minutes
      3 x pint, pears, hot pack

    Load 3: dial-gauge at 30 kPa for 10 minutes
      2 x pint, plums, raw pack

    """
  with_files(jars, table, () => { expect run_command(with_holds) == CommandResult { stdout } })
}

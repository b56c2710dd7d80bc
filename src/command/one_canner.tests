// Plans for the one canner that --holds describes.
import server/scenarios { CommandResult, run_command, write_file }
import ../main { boiling, figs_and_plums, header, pressing, usual, with_files }

test "jars share a load when their times match after the adjustment" with scenarios {
  stdout = """
    12 jars in 2 loads, 0 refused.
    Times and pressures are already adjusted for 500 m.

    Load 1: water-bath for 25 minutes
      2 x quart, plums, raw pack
      6 x pint, figs, hot pack

    Load 2: water-bath for 25 minutes
      4 x pint, figs, hot pack

    """
  with_files(figs_and_plums, boiling, () => {
    expect run_command("{usual} --altitude 500m") == CommandResult { stdout }
    expect run_command("{usual} --altitude 500ft").stdout.starts_with("12 jars in 3 loads")
  })
}

test "a refusal makes the exit code 1, and the other jars are still planned" with scenarios {
  stdout = """
    10 jars in 2 loads, 2 refused.
    Times and pressures are already adjusted for 3001 ft.

    Load 1: dial-gauge at 7 psi for 8 minutes
      9 x pint, figs, hot pack

    Load 2: dial-gauge at 7 psi for 8 minutes
      1 x pint, figs, hot pack

    Refused, and not in any load:
      2 x quart, plums, raw pack: the tables don't cover these jars at 3001 ft

    """
  with_files(figs_and_plums, boiling, () => {
    write_file("more.csv", pressing)
    expect run_command("{usual} --table more.csv --altitude 3001ft")
      == CommandResult { exit_code: 1, stdout }
  })
}

test "an altitude in meters isn't rounded into a band in feet" with scenarios {
  jars = """
    fruit,pack,size,count
    peaches,hot,pint,4
    pears,hot,pint,3
    plums,raw,pint,2
    figs,hot,pint,1

    """
  table = """
    fruit,pack,size,method,altitude,minutes,add_minutes,pressure
    peaches,hot,pint,water-bath,0-1000 ft,20,,
    peaches,hot,pint,water-bath,1001-3000 ft,20,5,
    pears,hot,pint,water-bath,above 1000 ft,20,5,
    plums,raw,pint,water-bath,up to 305 m,25,,
    figs,hot,pint,water-bath,above 305 m,50,,

    """
  stdout = """
    5 jars in 1 load, 5 refused.
    Times and pressures are already adjusted for 305 m.

    Load 1: water-bath for 25 minutes
      3 x pint, pears, hot pack
      2 x pint, plums, raw pack

    Refused, and not in any load:
      4 x pint, peaches, hot pack: the tables don't cover these jars at 305 m
      1 x pint, figs, hot pack: the tables don't cover these jars at 305 m

    """
  options = "--altitude 305m --holds pint=9"
  with_files(jars, table, () => {
    expect run_command("jars.csv --table tables.csv {options}")
      == CommandResult { exit_code: 1, stdout }
  })
}

test "below sea level, only an open band covers, and psi and kPa never share a load"
    with scenarios {
  jars = """
    fruit,pack,size,count
    Süßkirschen,hot,pint,2
    pears,hot,pint,3
    SÜSSKIRSCHEN,preheated,PINT,4
    plums,raw,pint,1

    """
  table = """
    fruit,pack,size,method,altitude,minutes,add_minutes,pressure
    süßkirschen,hot,pint,weighted-gauge,up to 1000 ft,8,,5.00 psi
    pears,hot,pint,weighted-gauge,up to 1000 ft,8,,34.47 kPa
    plums,raw,pint,water-bath,0-1000 ft,20,,

    """
  stdout = """
    9 jars in 2 loads, 1 refused.
    Times and pressures are already adjusted for -200 ft.

    Load 1: weighted-gauge at 5 psi for 8 minutes
      6 x pint, süsskirschen, hot pack

    Load 2: weighted-gauge at 34.47 kPa for 8 minutes
      3 x pint, pears, hot pack

    Refused, and not in any load:
      1 x pint, plums, raw pack: the tables don't cover these jars at -200 ft

    """
  options = "--altitude=-200ft --holds Pint=9"
  with_files(jars, table, () => {
    expect run_command("jars.csv --table tables.csv {options}")
      == CommandResult { exit_code: 1, stdout }
  })
}

test "--method chooses between two processes for one jar" with scenarios {
  with_files(figs_and_plums, boiling, () => {
    write_file("more.csv", pressing)
    both = "{usual} --table more.csv --altitude 0ft"
    expect run_command(both).stdout.contains("give water-bath and dial-gauge, so choose")
    expect run_command("{both} --method water-bath") == run_command("{usual} --altitude 0ft")
  })
}

test "tables that disagree are named by file and line" with scenarios {
  with_files(figs_and_plums, boiling, () => {
    write_file("more.csv", header + "plums,raw,quart,water-bath,0-1000 ft,20,,\n")
    expect run_command("{usual} --table more.csv --altitude 0ft").stdout
      .contains("raw pack: the rows at tables.csv:4 and more.csv:2 give different settings\n")
  })
}

test "the rows of all tables count together, and each refusal has its own reason" with scenarios {
  jars = """
    fruit,pack,size,count
    plums,raw,pint,4
    peaches,hot,pint,2
    plums,raw,quart,4
    pears,hot,pint,3
    plums,raw,half-pint,5
    plums,dry,pint,1

    """
  table = """
    fruit,pack,size,method,altitude,minutes,add_minutes,pressure
    plums,raw,pint,water-bath,0-1000 ft,20,,
    plums,raw,quart,water-bath,0-1000 ft,20,,
    plums,raw,half-pint,water-bath,0-1000 ft,20,,
    peaches,hot,pint,water-bath,0-1000 ft,20,,
    pears,hot,pint,water-bath,0-1000 ft,20,,

    """
  more = """
    fruit,pack,size,method,altitude,minutes,add_minutes,pressure
    peaches,hot,pint,dial-gauge,0-2000 ft,10,,6 psi
    pears,hot,pint,water-bath,0-1000 ft,25,,
    plums,raw,pint,water-bath,0-1000 ft,15,5,

    """
  stdout = """
    8 jars in 2 loads, 11 refused.
    Times and pressures are already adjusted for 500 ft.

    Load 1: water-bath for 20 minutes
      4 x quart, plums, raw pack
      3 x pint, plums, raw pack

    Load 2: water-bath for 20 minutes
      1 x pint, plums, raw pack

    Refused, and not in any load:
      2 x pint, peaches, hot pack: the tables give water-bath and dial-gauge, so choose with --method
      3 x pint, pears, hot pack: the rows at tables.csv:6 and more.csv:3 give different settings
      5 x half-pint, plums, raw pack: --holds doesn't say how many half-pint jars the canner holds
      1 x pint, plums, dry pack: the tables don't cover dry pack for this fruit

    """
  options = "--table more.csv --altitude 500ft --holds quart=7 --holds pint=9"
  with_files(jars, table, () => {
    write_file("more.csv", more)
    expect run_command("jars.csv --table tables.csv {options}")
      == CommandResult { exit_code: 1, stdout }
  })
}

test "a plan with no loads still shows the altitude and method that it used" with scenarios {
  (options, method) = each(("", "any method"), ("--method steam --method dial-gauge", "dial-gauge"))
  stdout = """
    0 jars in 0 loads, 1 refused.
    The tables were searched for {method} at 9 m.

    Refused, and not in any load:
      1 x pint, pears, raw pack: the tables don't cover this fruit

    """
  jars = "fruit,pack,size,count\npears,raw,pint,1\n"
  with_files(jars, boiling, () => {
    expect run_command("{usual} --altitude 0ft --altitude 9m {options}")
      == CommandResult { exit_code: 1, stdout }
  })
}

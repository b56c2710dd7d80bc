// Plans across the canners in a --canners file, when the planner chooses among them.
import server/scenarios { CommandResult, run_command }
import ../main { figs_and_peaches, stopped, two_canners, two_methods, with_canners, with_files }

test "each kind of jar goes to the first canner that suits it" with scenarios {
  stdout = """
    26 jars in 4 loads, 0 refused.
    Times and pressures are already adjusted for 2500 ft.
    tall cooker: 16 jars in 2 loads, 20 minutes of processing.
    big pot: 10 jars in 2 loads, 100 minutes of processing.

    Load 1, in tall cooker: dial-gauge at 7 psi for 10 minutes
      7 x quart, peaches, hot pack

    Load 2, in tall cooker: dial-gauge at 7 psi for 10 minutes
      2 x quart, peaches, hot pack
      7 x pint, peaches, hot pack

    Load 3, in big pot: water-bath for 50 minutes
      9 x pint, figs, hot pack

    Load 4, in big pot: water-bath for 50 minutes
      1 x pint, figs, hot pack

    """
  with_files(figs_and_peaches, two_methods, two_canners, () => {
    expect run_command(with_canners) == CommandResult { stdout }
  })
}

test "a canner's place comes from its first line, and an idle one isn't shown" with scenarios {
  canners = """
    canner,method,size,count,note
    Steamer,steam,pint,8,
    Big  Pot,Water Bath,quart,7,"blue, with a rack"
    tall cooker,dial-gauge,quart,7,
    tall cooker,dial-gauge,pint,10,
    big pot,water-bath,PINT,9,

    """
  stdout = """
    26 jars in 5 loads, 0 refused.
    Times and pressures are already adjusted for 2500 ft.
    big pot: 26 jars in 5 loads, 185 minutes of processing.

    Load 1, in big pot: water-bath for 50 minutes
      9 x pint, figs, hot pack

    Load 2, in big pot: water-bath for 50 minutes
      1 x pint, figs, hot pack

    Load 3, in big pot: water-bath for 25 minutes
      7 x pint, peaches, hot pack

    Load 4, in big pot: water-bath for 30 minutes
      7 x quart, peaches, hot pack

    Load 5, in big pot: water-bath for 30 minutes
      2 x quart, peaches, hot pack

    """
  with_files(figs_and_peaches, two_methods, canners, () => {
    expect run_command(with_canners) == CommandResult { stdout }
  })
}

test "a canner is passed over if it lacks the size, or its method doesn't cover the altitude"
    with scenarios {
  jars = """
    fruit,pack,size,count
    plums,raw,quart,1
    plums,raw,pint,5
    pears,hot,pint,1200

    """
  table = """
    fruit,pack,size,method,altitude,minutes,add_minutes,pressure
    plums,raw,quart,dial-gauge,0-2000 ft,10,,6 psi
    plums,raw,quart,water-bath,1001-3000 ft,25,,
    plums,raw,pint,water-bath,1001-3000 ft,20,5,
    pears,hot,pint,steam,1001-3000 ft,25,,

    """
  canners = """
    canner,method,size,count
    tall cooker,dial-gauge,quart,7
    small pot,water-bath,pint,4
    big pot,water-bath,quart,7
    big pot,water-bath,pint,9
    steam room,steam,pint,2000

    """
  stdout = """
    1,206 jars in 4 loads, 0 refused.
    Times and pressures are already adjusted for 2500 ft.
    small pot: 5 jars in 2 loads, 50 minutes of processing.
    big pot: 1 jar in 1 load, 25 minutes of processing.
    steam room: 1,200 jars in 1 load, 25 minutes of processing.

    Load 1, in small pot: water-bath for 25 minutes
      4 x pint, plums, raw pack

    Load 2, in small pot: water-bath for 25 minutes
      1 x pint, plums, raw pack

    Load 3, in big pot: water-bath for 25 minutes
      1 x quart, plums, raw pack

    Load 4, in steam room: steam for 25 minutes
      1200 x pint, pears, hot pack

    """
  with_files(jars, table, canners, () => {
    expect run_command(with_canners) == CommandResult { stdout }
  })
}

test "only a disagreement for the chosen canner's method refuses a jar" with scenarios {
  jars = """
    fruit,pack,size,count
    peaches,hot,pint,3
    pears,hot,pint,4
    plums,raw,quart,2

    """
  table = """
    fruit,pack,size,method,altitude,minutes,add_minutes,pressure
    peaches,hot,pint,water-bath,1001-3000 ft,25,,
    peaches,hot,pint,dial-gauge,2001-4000 ft,10,,7 psi
    peaches,hot,pint,dial-gauge,2001-4000 ft,10,,8 psi
    pears,hot,pint,water-bath,1001-3000 ft,25,,
    pears,hot,pint,water-bath,1001-3000 ft,30,,
    pears,hot,pint,dial-gauge,2001-4000 ft,10,,7 psi
    plums,raw,quart,dial-gauge,2001-4000 ft,10,,7 psi
    plums,raw,quart,dial-gauge,2001-4000 ft,12,,7 psi
    plums,raw,quart,water-bath,1001-3000 ft,30,,

    """
  canners = """
    canner,method,size,count
    small cooker,dial-gauge,pint,8
    big pot,water-bath,quart,7
    big pot,water-bath,pint,9

    """
  stdout = """
    6 jars in 2 loads, 3 refused.
    Times and pressures are already adjusted for 2500 ft.
    small cooker: 4 jars in 1 load, 10 minutes of processing.
    big pot: 2 jars in 1 load, 30 minutes of processing.

    Load 1, in small cooker: dial-gauge at 7 psi for 10 minutes
      4 x pint, pears, hot pack

    Load 2, in big pot: water-bath for 30 minutes
      2 x quart, plums, raw pack

    Refused, and not in any load:
      3 x pint, peaches, hot pack: the rows at tables.csv:3 and tables.csv:4 give different settings

    """
  with_files(jars, table, canners, () => {
    expect run_command(with_canners) == CommandResult { exit_code: 1, stdout }
  })
}

test "jars that no canner suits get the first reason that's true" with scenarios {
  jars = """
    fruit,pack,size,count
    quinces,hot,pint,1
    figs,raw,pint,2
    figs,hot,quart,3
    pears,hot,pint,4
    figs,hot,pint,5
    peaches,hot,quart,6

    """
  table = """
    fruit,pack,size,method,altitude,minutes,add_minutes,pressure
    figs,hot,pint,steam,1001-3000 ft,45,,
    figs,hot,pint,water-bath,1001-3000 ft,50,,
    figs,hot,pint,dial-gauge,0-2000 ft,20,,6 psi
    pears,hot,pint,water-bath,0-1000 ft,20,,
    peaches,hot,quart,weighted-gauge,1001-8000 ft,10,,10 psi
    peaches,hot,quart,dial-gauge,2001-4000 ft,10,,7 psi
    peaches,hot,quart,water-bath,1001-3000 ft,30,,

    """
  canners = """
    canner,method,size,count
    small cooker,dial-gauge,pint,8

    """
  stdout = """
    0 jars in 0 loads, 21 refused.
    The tables were searched for your canners at 2500 ft.

    Refused, and not in any load:
      1 x pint, quinces, hot pack: the tables don't cover this fruit
      2 x pint, figs, raw pack: the tables don't cover raw pack for this fruit
      3 x quart, figs, hot pack: the tables don't cover quart jars for this fruit and pack
      4 x pint, pears, hot pack: the tables don't cover these jars at 2500 ft
      5 x pint, figs, hot pack: these jars need a water-bath or steam canner that holds pint jars
      6 x quart, peaches, hot pack: these jars need a water-bath or dial-gauge or weighted-gauge canner that holds quart jars

    """
  with_files(jars, table, canners, () => {
    expect run_command(with_canners) == CommandResult { exit_code: 1, stdout }
  })
}

test "a mistake in the canners file stops the run" with scenarios {
  (lines, message) = each(
    (
      "tall cooker,dial-gauge,quart,7\nbig pot,water-bath,pint,9\nTall Cooker,weighted-gauge,pint,10\n",
      "4: tall cooker already has the method dial-gauge",
    ),
    (
      "big pot,water-bath,pint,9\ntall cooker,dial-gauge,pint,10\n\nbig pot,water-bath,Pint,9\n",
      "5: big pot already has a count for pint jars",
    ),
    ("", "1: the file lists no canners"),
    ("a\u{1b}c,steam,pint,9\n", "2: canner must be a name on one line, not \"a\\x1bc\""),
  )
  with_files(figs_and_peaches, two_methods, "canner,method,size,count\n{lines}", () => {
    expect run_command(with_canners) == stopped("canners.csv:{message}")
    expect run_command(with_canners.replace("canners.csv", "absent"))
      == stopped("absent: no such file or folder")
  })
}

// Plans for jars whose lines name a canner.
import server/scenarios { CommandResult, run_command, write_file }
import ../main { orchard, stopped, two_canners, with_canners, with_files }

const three_canners = two_canners + "small pot,water-bath,pint,4\n"

test "a line's jars go in the canner that it names, and the others go where they would have"
    with scenarios {
  jars = """
    fruit,pack,size,count,canner
    peaches,hot,pint,10,
    peaches,hot,pint,9,big pot
    berries,raw,pint,4,big pot

    """
  stdout = """
    23 jars in 3 loads, 0 refused.
    Times and pressures are already adjusted for 2500 ft.
    tall cooker: 10 jars in 1 load, 10 minutes of processing.
    big pot: 13 jars in 2 loads, 45 minutes of processing.

    Load 1, in tall cooker: dial-gauge at 7 psi for 10 minutes
      10 x pint, peaches, hot pack

    Load 2, in big pot: water-bath for 25 minutes
      9 x pint, peaches, hot pack

    Load 3, in big pot: water-bath for 20 minutes
      4 x pint, berries, raw pack

    """
  with_files(jars, orchard, three_canners, () => {
    expect run_command(with_canners) == CommandResult { stdout }
  })
}

test "lines that end up in one canner are added together, however they name it" with scenarios {
  jars = """
    canner,fruit,pack,size,count
     Tall  COOKER ,peaches,hot,quart,3
    ,peaches,preheated,quart,2
    tall cooker,peaches,hot,quart,4

    """
  stdout = """
    9 jars in 2 loads, 0 refused.
    Times and pressures are already adjusted for 2500 ft.
    tall cooker: 9 jars in 2 loads, 20 minutes of processing.

    Load 1, in tall cooker: dial-gauge at 7 psi for 10 minutes
      7 x quart, peaches, hot pack

    Load 2, in tall cooker: dial-gauge at 7 psi for 10 minutes
      2 x quart, peaches, hot pack

    """
  with_files(jars, orchard, three_canners, () => {
    expect run_command(with_canners) == CommandResult { stdout }
  })
}

test "a canner's loads are ordered by just the lines that went to it, and are shared as usual"
    with scenarios {
  jars = """
    fruit,pack,size,count,canner
    peaches,hot,pint,2,
    berries,raw,pint,3,big pot
    plums,raw,pint,4,
    quinces,raw,pint,2,
    peaches,hot,pint,5,big pot

    """
  stdout = """
    14 jars in 3 loads, 2 refused.
    Times and pressures are already adjusted for 2500 ft.
    tall cooker: 2 jars in 1 load, 10 minutes of processing.
    big pot: 12 jars in 2 loads, 45 minutes of processing.

    Load 1, in tall cooker: dial-gauge at 7 psi for 10 minutes
      2 x pint, peaches, hot pack

    Load 2, in big pot: water-bath for 20 minutes
      3 x pint, berries, raw pack

    Load 3, in big pot: water-bath for 25 minutes
      4 x pint, plums, raw pack
      5 x pint, peaches, hot pack

    Refused, and not in any load:
      2 x pint, quinces, raw pack: the tables don't cover this fruit

    """
  with_files(jars, orchard, three_canners, () => {
    expect run_command(with_canners) == CommandResult { exit_code: 1, stdout }
  })
}

test "naming a canner on one line doesn't move another line's jars" with scenarios {
  jars = """
    fruit,pack,size,count,canner
    plums,raw,pint,5,small pot
    plums,raw,pint,9,

    """
  stdout = """
    14 jars in 3 loads, 0 refused.
    Times and pressures are already adjusted for 2500 ft.
    big pot: 9 jars in 1 load, 25 minutes of processing.
    small pot: 5 jars in 2 loads, 50 minutes of processing.

    Load 1, in big pot: water-bath for 25 minutes
      9 x pint, plums, raw pack

    Load 2, in small pot: water-bath for 25 minutes
      4 x pint, plums, raw pack

    Load 3, in small pot: water-bath for 25 minutes
      1 x pint, plums, raw pack

    """
  with_files(jars, orchard, three_canners, () => {
    expect run_command(with_canners) == CommandResult { stdout }
  })
}

test "jars are refused if the canner that they name doesn't suit them" with scenarios {
  jars = """
    fruit,pack,size,count,canner
    plums,raw,pint,1,tall cooker
    quinces,raw,pint,2,big pot
    peaches,hot,quart,3,small pot
    plums,raw,pint,4,
    quinces,raw,pint,5,

    """
  stdout = """
    4 jars in 1 load, 11 refused.
    Times and pressures are already adjusted for 2500 ft.
    big pot: 4 jars in 1 load, 25 minutes of processing.

    Load 1, in big pot: water-bath for 25 minutes
      4 x pint, plums, raw pack

    Refused, and not in any load:
      1 x pint, plums, raw pack: these jars need a water-bath canner that holds pint jars, and tall cooker isn't one
      7 x pint, quinces, raw pack: the tables don't cover this fruit
      3 x quart, peaches, hot pack: these jars need a water-bath or dial-gauge canner that holds quart jars, and small pot isn't one

    """
  with_files(jars, orchard, three_canners, () => {
    expect run_command(with_canners) == CommandResult { exit_code: 1, stdout }
  })
}

test "one kind of jar can be loaded, and refused for several reasons" with scenarios {
  jars = """
    fruit,pack,size,count,canner
    peaches,hot,quart,1,small pot
    peaches,hot,quart,2,tall cooker
    peaches,hot,quart,4,
    peaches,hot,quart,8,small pot

    """
  table = """
    fruit,pack,size,method,altitude,minutes,add_minutes,pressure
    peaches,hot,quart,water-bath,1001-3000 ft,30,,
    peaches,hot,quart,dial-gauge,2001-4000 ft,10,,7 psi
    peaches,hot,quart,dial-gauge,2001-4000 ft,10,,8 psi

    """
  canners = """
    canner,method,size,count
    small pot,water-bath,pint,4
    big pot,water-bath,quart,7
    tall cooker,dial-gauge,quart,7

    """
  stdout = """
    4 jars in 1 load, 11 refused.
    Times and pressures are already adjusted for 2500 ft.
    big pot: 4 jars in 1 load, 30 minutes of processing.

    Load 1, in big pot: water-bath for 30 minutes
      4 x quart, peaches, hot pack

    Refused, and not in any load:
      9 x quart, peaches, hot pack: these jars need a water-bath or dial-gauge canner that holds quart jars, and small pot isn't one
      2 x quart, peaches, hot pack: the rows at tables.csv:3 and tables.csv:4 give different settings

    """
  with_files(jars, table, canners, () => {
    expect run_command(with_canners) == CommandResult { exit_code: 1, stdout }
  })
}

test "a name that isn't in the canners file stops the run" with scenarios {
  jars = """
    fruit,pack,size,count,canner
    peaches,hot,pint,2,big pot
    berries,raw,pint,3,bigpot
    peaches,hot,pint,1,kettle

    """
  with_files(jars, orchard, three_canners, () => {
    expect run_command(with_canners) == stopped("jars.csv:3: \"bigpot\" isn't in the canners file")
  })
}

test "without --canners, the canner column has to be blank" with scenarios {
  command = "jars.csv --table tables.csv --altitude 2500ft --holds pint=9"
  jars = "fruit,pack,size,count,canner\nplums,raw,pint,2,\nplums,raw,pint,3,"
  stdout = """
    5 jars in 1 load, 0 refused.
    Times and pressures are already adjusted for 2500 ft.

    Load 1: water-bath for 25 minutes
      5 x pint, plums, raw pack

    """
  with_files(jars + "\n", orchard, () => {
    expect run_command(command) == CommandResult { stdout }

    write_file("jars.csv", jars + "big pot\n")
    expect run_command(command)
      == stopped("jars.csv:3: \"big pot\" can't be picked without --canners")
  })
}

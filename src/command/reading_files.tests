// What any file may hold, and the limit on jars.
import server/scenarios { CommandResult, run_command, write_file }
import ../main { boiling, figs_and_plums, header, stopped, usual, with_canners, with_files }

test "a mistake in a file stops the run, even in a row that no jar needs" with scenarios {
  with_files(figs_and_plums, boiling, () => {
    write_file("more.csv", header + "pears,raw,quart,dial-gauge,0-1000 ft,20,,\n")
    expect run_command("{usual} --altitude 0ft --table more.csv")
      == stopped("more.csv:2: pressure is blank")
    expect run_command("{usual} --altitude 0ft --table absent")
      == stopped("absent: no such file or folder")

    write_file("jars.csv", figs_and_plums + "figs,hot,pint,\n")
    expect run_command("{usual} --altitude 0ft") == stopped("jars.csv:4: count is blank")

    write_file("jars.csv", figs_and_plums + ",hot,pint,4\n")
    expect run_command("{usual} --altitude 0ft") == stopped("jars.csv:4: fruit is blank")
  })
}

test "a file that isn't UTF-8 stops the run, since two names could read as one" with scenarios {
  with_files(figs_and_plums, boiling, () => {
    write_file("jars.csv", concat([figs_and_plums, "p", [u8(0xea)], "ches,hot,pint,1\n"]))
    expect run_command("{usual} --altitude 0ft") == stopped("jars.csv: it isn't UTF-8 text")
  })
}

test "a long message is printed whole" with scenarios {
  name = "n".repeat(250)
  column = "c".repeat(5000)
  with_files(figs_and_plums, boiling, () => {
    write_file(name, "{column}\n")
    expect run_command("{usual} --altitude 0ft --table {name}")
      == stopped("{name}:1: unknown column \"{column}\"")
  })
}

test "a line that looks blank is passed over in any file, and still counts" with scenarios {
  jars = "fruit,pack,size,count\npeaches,hot,pint,4\n\u{a0}\npears,hot,pint,3\n  "
  table = " \nfruit,pack,size,method,altitude,minutes\n"
    + "peaches,hot,pint,water-bath,0-3000 ft,25\n"
    + "pears,hot,pint,water-bath,0-3000 ft,25\n"
    + "\t\n"
    + "pears,hot,pint,water-bath,0-3000 ft,30\n"
  canners = "canner,method,size,count\r\n \t \r\nbig pot,water-bath,pint,9\r\n"
  stdout = """
    4 jars in 1 load, 3 refused.
    Times and pressures are already adjusted for 2500 ft.
    big pot: 4 jars in 1 load, 25 minutes of processing.

    Load 1, in big pot: water-bath for 25 minutes
      4 x pint, peaches, hot pack

    Refused, and not in any load:
      3 x pint, pears, hot pack: the rows at tables.csv:4 and tables.csv:6 give different settings

    """
  with_files(jars, table, canners, () => {
    expect run_command(with_canners) == CommandResult { exit_code: 1, stdout }
  })
}

test "quotes on one line may hold commas and doubled quotes" with scenarios {
  jars = "fruit,pack,size,count,note\r\n"
    + "figs,hot,pint,10,\"cloves, ginger, mace, lemon, and 1/2\"\" headspace\"\r\n\r\n"
    + "plums,raw,quart,2,\r\n"
  with_files(figs_and_plums, boiling, () => {
    plain = run_command("{usual} --altitude 500ft")
    write_file("jars.csv", jars)
    expect run_command("{usual} --altitude 500ft") == CommandResult { stdout: plain.stdout }
  })
}

test "stray quotes don't hide a table row that asks for longer" with scenarios {
  table = """
    fruit,pack,size,method,altitude,minutes,note
    figs,hot,pint,water-bath,0-1000 ft,10,"Old Book, page 2
    figs,hot,pint,water-bath,0-1000 ft,45,headspace 1/2"

    """
  with_files(figs_and_plums, table, () => {
    expect run_command("{usual} --altitude 0ft")
      == stopped("tables.csv:2: a cell must stay on one line")
  })
}

test "stray quotes don't hide a table row that has lost a cell" with scenarios {
  table = """
    fruit,pack,size,method,altitude,minutes,note
    figs,hot,pint,water-bath,0-1000 ft,10,"Old Book
    figs,hot,pint,0-1000 ft,45"

    """
  with_files(figs_and_plums, table, () => {
    expect run_command("{usual} --altitude 500ft")
      == stopped("tables.csv:2: a cell must stay on one line")
  })
}

test "ditto marks under a fruit don't lose a line's jars" with scenarios {
  jars = figs_and_plums + "\",raw,pint,2\n\",hot,pint,3\n"
  with_files(jars, boiling, () => {
    expect run_command("{usual} --altitude 0ft")
      == stopped("jars.csv:4: a cell must stay on one line")
  })
}

test "a line break in a note, a heading or an empty cell stops the run" with scenarios {
  jars = "fruit,pack,size,count,note\nfigs,hot,pint,4,"
  rows = "fruit,pack,size,method,altitude,minutes,note\nplums,hot,pint,steam,0-1000 ft,20,\n"
  (file, line, text) = each(
    ("jars.csv", 2, jars + "\"\rplums,hot,pint,3,\"\n"),
    ("jars.csv", 4, jars + "\n\n,,,,\"from the orchard\nby the gate\"\nplums,hot,pint,3,\n"),
    ("jars.csv", 1, "fruit,pack,size,count,\"note\n\"\nfigs,hot,pint,4,ripe\n"),
    ("tables.csv", 3, rows + "figs,hot,pint,water-bath,0-1000 ft,20,\"\n\"\n"),
  )
  with_files(figs_and_plums, boiling, () => {
    write_file(file, text)
    expect run_command("{usual} --altitude 500ft")
      == stopped("{file}:{line}: a cell must stay on one line")
  })
}

test "a million jars are planned, loaded and refused together, and no more" with scenarios {
  stdout = """
    999,999 jars in 1 load, 1 refused.
    Times and pressures are already adjusted for 500 ft.

    Load 1: water-bath for 20 minutes
      999999 x pint, figs, hot pack

    Refused, and not in any load:
      1 x pint, pears, hot pack: the tables don't cover this fruit

    """
  command = "jars.csv --table tables.csv --altitude 500ft --holds pint=2000000"
  jars = "fruit,pack,size,count\nfigs,hot,pint,999999\npears,hot,pint,1\n"
  with_files(jars, boiling, () => {
    expect run_command(command) == CommandResult { exit_code: 1, stdout }

    write_file(
      "jars.csv",
      "fruit,pack,size,count\nfigs,hot,pint,600000\npears,hot,pint,400000\n"
        + "plums,hot,pint,1\nfigs,hot,pint,5\n",
    )
    expect run_command(command)
      == stopped("jars.csv:4: a file can't list more than 1,000,000 jars in all")
  })
}

test "a mistyped count stops the run before it can use up the memory" with scenarios {
  jars = figs_and_plums + "figs,hot,pint,9000000000000\n"
  with_files(jars, boiling, () => {
    expect run_command("{usual} --altitude 0ft")
      == stopped("jars.csv:4: a file can't list more than 1,000,000 jars in all")
  })
}

test "too many jars are reported ahead of a later line's mistake, or a table's" with scenarios {
  jars = """
    fruit,pack,size,count,canner
    peaches,hot,pint,1000000,big pot
    peaches,hot,pint,1,
    peaches,hot,pint,1,kettle

    """
  table = header + "peaches,hot,pint,water-bath,0-3000 ft,+5,,\n"
  with_files(jars, table, "canner,method,size,count\nbig pot,water-bath,pint,9\n", () => {
    expect run_command(with_canners)
      == stopped("jars.csv:3: a file can't list more than 1,000,000 jars in all")
  })
}

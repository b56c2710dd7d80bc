// What the tests in command/ share. They run the real main on a simulated machine.
import server/scenarios { CommandResult }

// Runs the scene on a machine that has jars.csv, tables.csv and canners.csv.
pub fn with_files(jars: Str, table: Str, canners: Str = "", scene: fn()) {
  files: [(Str, [u8])] = [("jars.csv", jars), ("tables.csv", table), ("canners.csv", canners)]
  scenarios.run(main, autostart: false, files: files, scene)
}

pub fn stopped(message: Str) -> CommandResult {
  CommandResult { exit_code: 2, stderr: "canplan: {message}\n" }
}

// Command lines. `usual` still needs an altitude.
pub const usual = "jars.csv --table tables.csv --holds Pint=9 --holds quart=7"
pub const with_holds = "jars.csv --table tables.csv --altitude 2500ft --holds pint=9"
pub const with_canners = "jars.csv --table tables.csv --altitude 2500ft --canners canners.csv"

// Jars.
pub const four_peaches = "fruit,pack,size,count\npeaches,hot,pint,4\n"
pub const figs_and_plums = "fruit,pack,size,count\nfigs,hot,pint,10\nplums,raw,quart,2\n"

pub const figs_and_peaches = """
  fruit,pack,size,count
  figs,hot,pint,10
  peaches,hot,pint,7
  peaches,hot,quart,9

  """

// Tables.
pub const header = "fruit,pack,size,method,altitude,minutes,add_minutes,pressure\n"
pub const noted_header = "fruit,pack,size,method,altitude,minutes,add_minutes,pressure,note\n"

pub const boiling = header
  + "figs,hot,pint,water-bath,0-1000 ft,20,,\n"
  + "figs,hot,pint,water-bath,1001-3000 ft,20,5,\n"
  + "plums,raw,quart,water-bath,0-3000 ft,25,,\n"

pub const pressing = header + "figs,hot,pint,dial-gauge,up to 4000 ft,8,,7 psi\n"

pub const two_methods = """
  fruit,pack,size,method,altitude,minutes,add_minutes,pressure
  peaches,hot,quart,water-bath,1001-3000 ft,25,5,
  peaches,hot,quart,dial-gauge,2001-4000 ft,10,,7 psi
  peaches,hot,pint,water-bath,1001-3000 ft,20,5,
  peaches,hot,pint,dial-gauge,2001-4000 ft,10,,7 psi
  figs,hot,pint,water-bath,1001-3000 ft,45,5,

  """

pub const orchard = """
  fruit,pack,size,method,altitude,minutes,pressure
  peaches,hot,pint,water-bath,1001-3000 ft,25,
  peaches,hot,pint,dial-gauge,2001-4000 ft,10,7 psi
  peaches,hot,quart,water-bath,1001-3000 ft,30,
  peaches,hot,quart,dial-gauge,2001-4000 ft,10,7 psi
  berries,raw,pint,water-bath,1001-3000 ft,20,
  berries,raw,pint,dial-gauge,2001-4000 ft,8,7 psi
  plums,raw,pint,water-bath,1001-3000 ft,25,

  """

// Canners.
pub const two_canners = """
  canner,method,size,count
  tall cooker,dial-gauge,quart,7
  tall cooker,dial-gauge,pint,10
  big pot,water-bath,quart,7
  big pot,water-bath,pint,9

  """

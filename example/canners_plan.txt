24 jars in 4 loads, 3 refused.
Times and pressures are already adjusted for 2500 ft.
tall cooker: 5 jars in 1 load, 10 minutes of processing.
big pot: 19 jars in 3 loads, 65 minutes of processing.

Load 1, in tall cooker: dial-gauge at 7 psi for 10 minutes
  5 x quart, star plums, hot pack

Load 2, in big pot: water-bath for 20 minutes
  7 x quart, moonberries, hot pack

Load 3, in big pot: water-bath for 20 minutes
  2 x quart, moonberries, hot pack
  4 x pint, moonberries, hot pack

Load 4, in big pot: water-bath for 25 minutes
  6 x pint, star plums, raw pack

Refused, and not in any load:
  2 x pint, moonberries, raw pack: the tables don't cover raw pack for this fruit
  1 x pint, cloud pears, hot pack: the tables don't cover this fruit

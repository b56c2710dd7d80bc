table JarSize | holds: Count | sixty_thirds: Int {
  quart       | 7            | 9
  pint        | 9            | 7
  cup         | 21           | 3
}

type Fruit = moonberries | starplums
type Few = Int where 1 <= it <= 30

fn some_jars(count: Count, size: JarSize, fruit: Fruit = :moonberries) -> Jars {
  Jars { kind: Kind { fruit: fruit.name, pack: "hot", size: size.name }, count }
}

fn packed(group: [Jars]) -> List<List<Jars>> {
  var capacity = Capacity()
  for size in JarSize.all { capacity.add_size(size.name, size.holds) }
  pack(capacity, group).map(rack => rack.contents)
}

test "no jars make no loads" { expect packed([]).is_empty() }

test "a full canner is one load, and one more jar makes two" {
  expect packed([some_jars(7, :quart)]) == [[some_jars(7, :quart)]]
  expect packed([some_jars(8, :quart)]) == [[some_jars(7, :quart)], [some_jars(1, :quart)]]
}

test "different fruits fill a load together" {
  expect packed([some_jars(5, :pint), some_jars(6, :pint, :starplums)])
    == [[some_jars(5, :pint), some_jars(4, :pint, :starplums)], [some_jars(2, :pint, :starplums)]]
}

test "small jars fill the room that large ones leave" {
  // 4/7 + 3/9 leaves room for two cups, but not for another pint.
  expect packed([some_jars(2, :cup), some_jars(4, :pint), some_jars(4, :quart)])
    == [[some_jars(4, :quart), some_jars(3, :pint), some_jars(2, :cup)], [some_jars(1, :pint)]]
}

test "one size takes the fewest loads possible" (counts: List<Few>, size: JarSize) {
  expect packed(counts.map(count => some_jars(count, size))).size
    == counts.sum().ceil_div(size.holds)
}

fn sixty_thirds(jars: Jars) -> Int {
  (JarSize.from_name(jars.kind.size) else panic("that's a size")).sixty_thirds
}

test "no load overflows, and no jar would have fit in an earlier one" (
  lines: List<(Few, JarSize, Fruit)>,
) {
  loads = packed(lines.map(((count, size, fruit)) => some_jars(count, size, fruit)))
  var most_room = 0
  for load in loads {
    expect load.all(jars => sixty_thirds(jars) > most_room)
    room = 63 - load.sum(jars => jars.count * sixty_thirds(jars))
    expect room >= 0
    most_room = max(most_room, room)
  }
}

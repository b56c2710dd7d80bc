// How much a canner holds.
//
// A jar takes 1/N of a canner that holds N of its size. To add such fractions exactly, the canner
// is divided into a number of parts that every N divides.
import ./jars { Count, Jars }

pub type Capacity { pub readonly holds: Map<Text, Count>, pub readonly parts: Count }
  claim every _, count in @holds { @parts % count == 0 }

pub type CapacityError = repeated_size(Text) | too_many_parts

pub fn Capacity.new() -> Capacity { Capacity { holds: Map(), parts: 1 } }

pub fn Capacity.add_size(edit self, size: Str, count: Count) {
  claim if succeeds { @holds.get(size) == count }
  claim every other: Text {
    other == size or @holds.get(other) == (old @holds).get(other)
  }

  if @holds.has(size) { fail CapacityError.repeated_size(size) }
  factor = count / count.gcd(@parts)
  parts = @parts.checked_mul(factor) else fail CapacityError.too_many_parts
  @parts = parts
  @holds[size] = count
}

pub spec fn parts_per_jar(capacity: Capacity, size: Text) -> Int {
  if capacity.holds.get(size) is some(count) { capacity.parts / count } else { 0 }
}

pub spec fn parts_taken(capacity: Capacity, contents: [Jars]) -> Int {
  contents.sum(jars => jars.count * parts_per_jar(capacity, jars.kind.size))
}

pub spec fn fits(capacity: Capacity, contents: [Jars]) -> Bool {
  (every jars in contents { capacity.holds.has(jars.kind.size) })
    and parts_taken(capacity, contents) <= capacity.parts
}

spec fn count_of_size(size: Text, contents: [Jars]) -> Int {
  contents.sum(jars => if jars.kind.size == size { jars.count } else { 0 })
}

// The harm, stated without parts: a load never has more jars of a size than the canner holds.
pub proof fn is_never_overfull(capacity: Capacity, contents: [Jars], size: Text) {
  require fits(capacity, contents)
  claim count_of_size(size, contents) <= (capacity.holds.get(size) else 0)

  one_size_takes_no_more(capacity, contents, size)
}

proof fn one_size_takes_no_more(capacity: Capacity, contents: [Jars], size: Text) {
  claim count_of_size(size, contents) * parts_per_jar(capacity, size)
    <= parts_taken(capacity, contents)

  if contents.size > 0 {
    one_size_takes_no_more(capacity, contents[..contents.size - 1], size)
  }
}

// Returns the parts that one jar takes, or none if the canner doesn't hold that size.
pub fn Capacity.share(self, size: Text) -> Count? {
  claim (result is none) == not @holds.has(size)
  claim if result is some(share) { share == parts_per_jar(self, size) and share <= @parts }
  claim if result is some(share) and @holds.get(size) is some(count) { share * count == @parts }

  count = try @holds.get(size)
  @parts / count
}

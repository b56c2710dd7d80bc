// The jars that are to be processed.

// All that a table needs to know about a jar. The pack style is a name, as the others are, so that
// a jar packed in some unknown way is refused by itself and doesn't stop the whole plan.
pub data Kind { fruit: Text, pack: Text, size: Text }

pub type Count = Int where it >= 1, "must be at least 1"

// Some jars of one kind.
pub data Jars { kind: Kind, count: Count }

pub spec fn count_of(kind: Kind, list: [Jars]) -> Int {
  list.sum(jars => if jars.kind == kind { jars.count } else { 0 })
}

// Some jars that are yet to be planned. `pick` is the position of the canner that their lines name.
pub data Batch { kind: Kind, count: Count, pick: Size? = none }

pub spec fn count_batched(kind: Kind, batches: [Batch]) -> Int {
  batches.sum(batch => if batch.kind == kind { batch.count } else { 0 })
}

// Reads the cells that more than one kind of file has.
import ./jars { Count, Kind }
import ./sheet { Line }
import ./tables { Method }

pub spec fn is_about(line: Line, kind: Kind) -> Bool {
  line.name_in("fruit") == kind.fruit
    and line.name_in("size") == kind.size
    and if line.name_in("pack") == "preheated" {
      kind.pack == "hot"
    } else {
      line.name_in("pack") == kind.pack
    }
}

pub fn read_kind(line: Line) -> Kind {
  claim if succeeds { is_about(line, result) }

  fruit = line.name("fruit")
  pack = line.name("pack")
  Kind { fruit, pack: if pack == "preheated" { "hot" } else { pack }, size: line.name("size") }
}

pub fn read_count(line: Line) -> Count {
  line.get("count", "a whole number, 1 or more", cell => Count.of(try cell.to_int()))
}

pub fn read_method(line: Line) -> Method {
  line.get("method", tables.method_names, cell => Method.read(cell))
}

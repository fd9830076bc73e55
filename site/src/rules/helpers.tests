import ./street { Street, row_count }
import ./words { Barber }

// Makes a street from its lowest rows, with open sky above them.
pub fn small_street(rows: [Str], barbers: [Barber] = []) -> Street {
  sky = "{".".repeat(rows[0].size)}\n".repeat(row_count - rows.size)
  Street.parse(sky + rows.join("\n"), barbers)
}

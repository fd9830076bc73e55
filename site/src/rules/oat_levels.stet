// The first streets, where everything rhymes with goat.
import ./level { Level }
import ./route { Route }
import ./street { Street }
import ./words { Barber }

const lather_lane_plan: Str = embed "plans/lather_lane.txt"
const two_basin_row_plan: Str = embed "plans/two_basin_row.txt"
const whistlers_yard_plan: Str = embed "plans/whistlers_yard.txt"

pub const lather_lane = Level {
  name: "Lather Lane",
  motto: "Land in a chair, and come out as what the barber heard.",
  family: :oat,
  street: Street.parse(lather_lane_plan, [
    Barber("Old Wen", [(:goat, :boat)]),
    Barber("Tall Osric", [(:boat, :coat)]),
    Barber("Uncle Bo", [(:coat, :note)]),
    Barber("Honest Pim", [(:note, :goat)]),
  ]),
  endings: [:goat, :note],
  lost_causes: [],
  true_route: Route.parse("R32 r8 R8 r16 R104 r152 l3 R208 l3 R152 l15 R80 r8"),
}

pub const two_basin_row = Level {
  name: "Two Basin Row",
  motto: "The nearest mistake isn't always the right one. Look ahead.",
  family: :oat,
  street: Street.parse(two_basin_row_plan, [
    Barber("Soapy Lun", [(:goat, :boat)]),
    Barber("Attic Joe", [(:goat, :coat)]),
    Barber("Gatekeeper Fu", [(:boat, :note), (:coat, :boat)]),
    Barber("Little Anselm", [(:note, :coat)]),
    Barber("Dry Dock Dan", [(:boat, :goat)]),
  ]),
  endings: [:goat, :coat, :note],
  lost_causes: [],
  true_route: Route.parse("R104 r144 n16 r24 l7 r176 l5 r56"),
}

pub const whistlers_yard = Level {
  name: "Whistlers' Yard",
  motto: "Some barbers are worth visiting twice.",
  family: :oat,
  street: Street.parse(whistlers_yard_plan, [
    Barber("Humming Hal", [(:goat, :note), (:coat, :note)]),
    Barber("Twice-Told Tam", [(:note, :boat), (:coat, :note)]),
    Barber("Cellar Sid", [(:boat, :coat), (:note, :boat)]),
    Barber("Grandfather Ko", [(:note, :goat), (:boat, :note)]),
  ]),
  endings: [:goat, :note],
  lost_causes: [(2, :boat), (3, :note)],
  true_route: Route.parse(
    "r136 l24 n8 r80 n8 r24 l36 n32 r40 l29 L32 N32 L8 N8 R32 L8 N16 r207 l8 n24 r32 l2 R40 r8"
  ),
}

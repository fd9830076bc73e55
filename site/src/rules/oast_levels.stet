// The last streets, where a goat slips into a ghost, and then everything comes together.
import ./level { Level }
import ./route { Route }
import ./street { Street }
import ./words { Barber }

const paper_screen_court_plan: Str = embed "plans/paper_screen_court.txt"
const dead_letter_close_plan: Str = embed "plans/dead_letter_close.txt"
const mayors_mile_plan: Str = embed "plans/mayors_mile.txt"

pub const paper_screen_court = Level {
  name: "Paper Screen Court",
  motto: "It's getting late, and the barbers are hearing things.",
  family: :oast,
  street: Street.parse(paper_screen_court_plan, [
    Barber("Nervous Nye", [(:goat, :ghost)]),
    Barber("Hungry Hob", [(:ghost, :toast)]),
    Barber("Pale Pao", [(:toast, :ghost)]),
    Barber("Skeptic Shen", [(:ghost, :goat)]),
  ]),
  endings: [:goat, :ghost, :toast],
  lost_causes: [],
  true_route: Route.parse("r136 R72 r8 R16 r32 R64 l4 r40 R40 r8 R72 r245"),
}

pub const dead_letter_close = Level {
  name: "Dead Letter Close",
  motto: "Check the address before you go.",
  family: :oast,
  street: Street.parse(dead_letter_close_plan, [
    Barber("Candle Kwan", [(:goat, :ghost)]),
    Barber("Postmaster Ip", [(:ghost, :post)]),
    Barber("Damp Dudley", [(:post, :boat)]),
    Barber("Crumbs Carver", [(:post, :toast)]),
    Barber("Shivering Su", [(:toast, :ghost)]),
    Barber("Level Lem", [(:ghost, :goat)]),
  ]),
  endings: [:goat, :boat, :ghost, :toast, :post],
  lost_causes: [(2, :boat)],
  true_route: Route.parse(
    "r120 l1 r24 R16 r16 R8 r8 R16 r16 R32 r8 R24 r8 R48 r8 R64 r38 R48 r8 R56 r80 l16 R56 r8"
  ),
}

pub const mayors_mile = Level {
  name: "The Mayor's Mile",
  motto: "Be everything once, and then be true.",
  family: :oast,
  street: Street.parse(mayors_mile_plan, [
    Barber("Piper Po", [(:goat, :note), (:coat, :note)]),
    Barber("Tailor Teng", [(:note, :coat)]),
    Barber("Mouser Min", [(:coat, :cat), (:hat, :cat)]),
    Barber("Topper Tull", [(:cat, :hat)]),
    Barber("Dusky Du", [(:hat, :bat)]),
    Barber("Bosun Bai", [(:bat, :boat)]),
    Barber("Stamps Stott", [(:boat, :post)]),
    Barber("Butter Bao", [(:post, :toast)]),
    Barber("Midnight Mo", [(:toast, :ghost)]),
    Barber("Last Word Lao", [(:ghost, :goat)]),
  ]),
  endings: [:goat, :ghost, :toast, :post],
  lost_causes: [],
  true_route: Route.parse(
    "r128 l8 n16 r96 l1 R8 r184 l10 R104 r16 l5 R8 L48 R24 r8 N8 r24 R8 r40 R16 r40 R8 l4 r104 l3 r24 R24 l3 R32 r8 L72 l3 R104 r31 l28"
  ),
}

// The middle streets, where a coat slips into a cat, and a boat into a bat.
import ./level { Level }
import ./route { Route }
import ./street { Street }
import ./words { Barber }

const striped_pole_alley_plan: Str = embed "plans/striped_pole_alley.txt"
const belfry_arcade_plan: Str = embed "plans/belfry_arcade.txt"
const hatters_cross_plan: Str = embed "plans/hatters_cross.txt"

pub const striped_pole_alley = Level {
  name: "Striped Pole Alley",
  motto: "The firecrackers are louder here. A coat can even sound like a cat.",
  family: :at,
  street: Street.parse(striped_pole_alley_plan, [
    Barber("Steamy Ma", [(:goat, :coat), (:cat, :coat)]),
    Barber("Whiskers Yu", [(:coat, :cat)]),
    Barber("Brim Baxter", [(:cat, :hat)]),
    Barber("Cousin Oleg", [(:hat, :cat)]),
    Barber("Lofty Lim", [(:cat, :coat)]),
    Barber("Plain Pieter", [(:coat, :goat)]),
  ]),
  endings: [:goat, :coat, :cat, :hat],
  lost_causes: [],
  true_route: Route.parse(
    "r64 R88 l1 r16 R136 r23 N8 L48 r8 N8 L56 r16 N7 r16 R32 r127 l22 N8 r32 l8"
  ),
}

pub const belfry_arcade = Level {
  name: "Belfry Arcade",
  motto: "What goes up must find a ceiling.",
  family: :at,
  street: Street.parse(belfry_arcade_plan, [
    Barber("Captain Suds", [(:goat, :boat)]),
    Barber("Sexton Gao", [(:boat, :bat)]),
    Barber("Mad Milo", [(:bat, :hat)]),
    Barber("Rainspout Ren", [(:bat, :boat)]),
    Barber("Backstairs Ned", [(:boat, :goat)]),
  ]),
  endings: [:goat, :boat, :hat, :bat],
  lost_causes: [(2, :hat)],
  true_route: Route.parse("R80 l7 r144 l3 r32 R64 r8 R88 r8 R8 r32 R8 L8 r56 l78 R128 r8"),
}

pub const hatters_cross = Level {
  name: "Hatters' Cross",
  motto: "A barber will listen again, once you've sat with another.",
  family: :at,
  street: Street.parse(hatters_cross_plan, [
    Barber("Doorman Dee", [(:goat, :coat)]),
    // A hat has to sit with another barber before Chu will make it a bat, and Felix loses the goat.
    Barber("Tabby Tse", [(:coat, :cat), (:hat, :hat)]),
    Barber("Crossroads Chu", [(:cat, :hat), (:hat, :bat)]),
    Barber("Felix Fong", [(:hat, :cat)]),
    Barber("Gutter Gus", [(:bat, :boat)]),
    Barber("Sober Sol", [(:boat, :goat)]),
  ]),
  endings: [:goat, :boat, :cat],
  lost_causes: [(3, :cat)],
  true_route: Route.parse(
    "r167 R40 r46 L8 l16 L56 l2 R8 L48 l8 R8 L8 r24 R8 r32 R72 r8 R72 r8 R8 l3 r88 l8 R56 r8"
  ),
}

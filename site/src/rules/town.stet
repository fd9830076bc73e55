// All of the levels, in the order that they're played.
import ./at_levels
import ./oast_levels
import ./level { Level }
import ./oat_levels
import ./words { Barber, Word, are_signs_true, do_namesakes_agree }

pub const levels: List<Level> = [
  oat_levels.lather_lane,
  oat_levels.two_basin_row,
  oat_levels.whistlers_yard,
  at_levels.striped_pole_alley,
  at_levels.belfry_arcade,
  at_levels.hatters_cross,
  oast_levels.paper_screen_court,
  oast_levels.dead_letter_close,
  oast_levels.mayors_mile,
]

// The build plays each recorded route through the real rules to work this out.
const is_every_truth_restored: Bool = levels.all(it => it.true_route.ending(it.street) == Word.goat)

pub proof fn every_level_can_end_in_the_truth() { claim is_every_truth_restored }

const barbers: List<Barber> = levels.flat_map(it => it.street.chairs.map(chair => chair.barber))
const is_every_barber_consistent: Bool = do_namesakes_agree(barbers)
const is_every_sign_true: Bool = are_signs_true(barbers)

pub proof fn a_barber_always_mishears_a_word_the_same_way() {
  claim is_every_barber_consistent
  claim is_every_sign_true
}

const words_heard_right: List<(Text, Word)> = barbers.flat_map(barber => {
  barber.sign_lines.filter(it => it.heard == it.told).map(it => (barber.name, it.told))
})

const is_one_word_heard_right: Bool = words_heard_right == [("Tabby Tse", :hat)]

pub proof fn only_tabby_tse_lists_a_word_that_he_hears_right() { claim is_one_word_heard_right }

// The album knows a street by its name, so two with one name would share their parades.
const are_street_names_distinct: Bool = Set.of(levels.map(it => it.name)).size == levels.size

pub proof fn no_two_streets_share_a_name() { claim are_street_names_distinct }

// Every recorded route that a test plays. The scripts in test/ read their keys from this table too.
import ./rules/at_levels { belfry_arcade, hatters_cross, striped_pole_alley }
import ./rules/journey { Journey, whisper_ticks }
import ./rules/level { Level }
import ./rules/oast_levels { dead_letter_close, mayors_mile, paper_screen_court }
import ./rules/oat_levels { lather_lane, two_basin_row, whistlers_yard }
import ./rules/route { Route }

pub type Origin = start(Level) | after(Leg)

// A route is made of legs, and goes by the name of its last. That name says how it ends:
// - `boat_at_wen` ends as Old Wen begins to whisper "boat".
// - `note_past_dan` ends in or beyond Dry Dock Dan's chair, which doesn't catch a note.
// - `note_through_lather_lane` brings a note to the mayor.
pub table Leg                      | origin: Origin             | keys: Str {
  boat_at_wen                      | :start(lather_lane)        | "R35 r5 R10 r15 R110 l1"
  coat_at_osric                    | :after(:boat_at_wen)       | "r145 l2"
  note_at_bo                       | :after(:coat_at_osric)     | "R210 l1"
  note_through_lather_lane         | :after(:note_at_bo)        | "R250 r5"
  goat_at_pim                      | :after(:note_at_bo)        | "N5 R160 l2"
  goat_through_lather_lane         | :after(:goat_at_pim)       | "R85 l4"

  coat_at_joe                      | :start(two_basin_row)      | "R110 l2"
  coat_past_lun                    | :after(:coat_at_joe)       | "l70 n60 r20 n40"
  boat_at_lun                      | :start(two_basin_row)      | "r70 l2"
  note_at_fu                       | :after(:boat_at_lun)       | "r135"
  note_past_dan                    | :after(:note_at_fu)        | "N5 R175 L15 N25 r105"
  coat_at_anselm                   | :after(:note_at_fu)        | "N5 R160 L10 R60 l1"
  coat_past_dan                    | :after(:coat_at_anselm)    | "r130 l106"
  coat_through_two_basin_row       | :after(:coat_at_anselm)    | "l45 n15 r165 l1"

  note_at_hal                      | :start(whistlers_yard)     | "r40"
  boat_at_sid                      | :after(:note_at_hal)       | "N20 R180 l3"
  note_at_ko_from_sid              | :after(:boat_at_sid)       | "r145 l2"
  boat_at_tam                      | :after(:note_at_hal)       | "R90 L20 N25 R105 l4"
  note_at_ko_from_tam              | :after(:boat_at_tam)       | "r147"
  coat_at_sid                      | :after(:boat_at_tam)       | "l30 n30 r40 l1"
  note_at_tam                      | :after(:coat_at_sid)       | "l25 L25 N20 R10 l5 r15 n15 r30"
  boat_at_sid_again                | :after(:note_at_tam)       | "l50 r60"
  goat_at_ko                       | :after(:note_at_tam)       | "r100 l10 n25 r110"
  goat_through_whistlers_yard      | :after(:goat_at_ko)        | "r45 l4"

  coat_at_ma                       | :start(striped_pole_alley) | "r30 l2"
  cat_at_yu                        | :after(:coat_at_ma)        | "R120 l1"
  hat_at_baxter                    | :after(:cat_at_yu)         | "r25 R135 l3"
  hat_through_striped_pole_alley   | :after(:hat_at_baxter)     | "N5 L10 l10 r5 N5 L55 r5 N5 L55 R10 l5 R5 L45 l10 r30 N5 L40"
  cat_at_oleg                      | :after(:hat_at_baxter)     | "N5 L10 l10 R5 L45 l5 R5 L55 R10 l5"
  coat_at_lim                      | :after(:cat_at_oleg)       | "R50 r20 l4"
  coat_past_oleg                   | :after(:coat_at_lim)       | "l95"
  goat_at_pieter                   | :after(:coat_at_lim)       | "r105 l21"
  goat_through_striped_pole_alley  | :after(:goat_at_pieter)    | "N10 r35 l4"

  boat_at_suds                     | :start(belfry_arcade)      | "R15 r65 l1"
  bat_at_gao                       | :after(:boat_at_suds)      | "r145 l2"
  bat_through_belfry_arcade        | :after(:bat_at_gao)        | "r25 R80 r5 R25 r35 R130 r5 R30 r5 R15 r20 R25 r20 R20 l5"
  boat_at_ren                      | :after(:bat_at_gao)        | "r35 R70 r5 R75 r5 R10 r35 R15 l3"
  hat_at_milo                      | :after(:bat_at_gao)        | "r35 R70 r5 R65 r5 L5"
  hat_past_ren                     | :after(:hat_at_milo)       | "N5 L45"

  coat_at_dee                      | :start(hatters_cross)      | "r40"
  cat_at_tabby                     | :after(:coat_at_dee)       | "r110 l1"
  hat_at_chu                       | :after(:cat_at_tabby)      | "r25 R20 r55"
  cat_at_felix                     | :after(:hat_at_chu)        | "N5 L10 l10 R5 L55 l3"
  cat_through_hatters_cross        | :after(:cat_at_felix)      | "r20 R225 l1"
  // The first tick lets the hat land, so that this suits one that's already standing there too.
  hat_at_tabby                     | :after(:hat_at_chu)        | "n1 L14 l10 L50 l4"
  bat_at_chu                       | :after(:hat_at_tabby)      | "N5 L50 l5 R5 L10 l3"
  boat_at_gus                      | :after(:bat_at_chu)        | "r30 R75 r5 R25 r30 R20 r30 R15 r5"
  goat_at_sol                      | :after(:boat_at_gus)       | "r95"
  goat_through_hatters_cross       | :after(:goat_at_sol)       | "R60 r4"

  ghost_at_nye                     | :start(paper_screen_court) | "r30 l2"
  toast_at_hob                     | :after(:ghost_at_nye)      | "R90 r5 R25 r35 R55 r5 R80 r5"
  ghost_at_pao                     | :after(:toast_at_hob)      | "r25 L5 r40 R95 l2"
  ghost_through_paper_screen_court | :after(:ghost_at_pao)      | "r90 R185 l3"
  toast_at_hob_again               | :after(:ghost_at_pao)      | "l110 n15 l1"
  goat_at_shen                     | :after(:ghost_at_pao)      | "R140 l5"
  goat_through_paper_screen_court  | :after(:goat_at_shen)      | "r95 l1"

  ghost_at_kwan                    | :start(dead_letter_close)  | "r30 l2"
  post_at_ip                       | :after(:ghost_at_kwan)     | "r85 l4"
  post_through_dead_letter_close   | :after(:post_at_ip)        | "R55 l5 R10 r5 R40 l5 R5 r20 R15 r5 R65 r5 R50 r5 R210 r5"
  boat_at_dudley                   | :after(:post_at_ip)        | "R10 r20 R15 r5 R40 l5"
  boat_through_dead_letter_close   | :after(:boat_at_dudley)    | "r235 l3"

  note_at_po                       | :start(mayors_mile)        | "r30 l2"
  coat_at_teng                     | :after(:note_at_po)        | "R80 L15 N5 R115 l2"
  cat_at_min                       | :after(:coat_at_teng)      | "R5 r190 l10"
  hat_at_tull                      | :after(:cat_at_min)        | "r35 R85 l4"
  bat_at_du                        | :after(:hat_at_tull)       | "N5 L55 R30 r5 N4"
  boat_at_bai                      | :after(:bat_at_du)         | "r35 R5 r40 R5 r35 R15 r4"
  post_at_stott                    | :after(:boat_at_bai)       | "r105 l2"
  toast_at_bao                     | :after(:post_at_stott)     | "r25 R25 l2"
  toast_through_mayors_mile        | :after(:toast_at_bao)      | "r115"
  ghost_at_mo                      | :after(:toast_at_bao)      | "R35 r5 L70 l5"
  ghost_past_bao                   | :after(:ghost_at_mo)       | "r50 l35 n40 l20"
  goat_at_lao                      | :after(:ghost_at_mo)       | "r110 l1"
  goat_through_mayors_mile         | :after(:goat_at_lao)       | "R5 r20 l23"
}

pub fn Leg.level(self) -> Level {
  match @origin {
    :start(level) => level
    :after(earlier) => earlier.level()
  }
}

// The keys that lead to the end of this leg, from the end of an earlier one or else from the start.
pub fn Leg.keys_from(self, first: Leg?) -> Text {
  if first == self { return "" }
  if @origin is :after(earlier) { return "{earlier.keys_from(first)} {@keys}" }
  if first is not none { panic("a route goes on only from one of its own legs") }
  @keys
}

// The journey as it is at the end of this leg, by the rules alone.
pub fn Leg.journey(self) -> Journey {
  lane = @level().street
  var trip = Journey(lane), recording = Route.parse(@keys_from(none))
  while not recording.is_over() and trip.phase != :arrived { _ = recording.play(edit trip, lane) }
  trip
}

// After a change to a plan or a gait, this names a leg to record again.
test "each leg ends where its name says" {
  leg = each(Leg.all)
  (name, trip) = (leg.name.split('_').list(), leg.journey())
  expect name[0] == trip.word.name
  match name[1] {
    "at" => {
      chair = trip.last_chair() else panic("it has sat with someone")
      expect leg.level().street.chairs[chair].barber.name.lower_ascii().words().list().has(name[2])
      expect trip.phase == :seated(whisper_ticks)
    }
    "past" => expect trip.phase == :loose
    else => expect name[1] == "through" and trip.phase == :arrived
  }
}

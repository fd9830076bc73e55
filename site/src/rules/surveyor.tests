// Marks out everywhere that a word might get to from a chair. The explorer plays real moves, and
// misses some. The surveyor errs the other way, so a place that it leaves out is out of reach.
//
// It moves whole patches of positions, a tick at a time, as far as any keys could take them.
import ./body { Body, body_height, half_width }
import ./explorer { Stop }
import ./gait { down_for }
import ./helpers { small_street }
import ./journey { is_caught_by }
import ./motion { Impetus, letterbox_for }
import ./route { Route }
import ./street { Spot, Street, tile_size }
import ./words { Word, truth }

// These are the places in a tile where a body's side, head, waist or feet pass into another tile.
// They divide a street into zones, in each of which every body meets the same walls and hazards.
const cuts_across: List<Int> = [half_width, tile_size - half_width + 1, tile_size].sorted()
const cuts_down: List<Int> = [1, body_height / 2, body_height].sorted()

// It's proved that no body goes half a tile in a tick.
const fastest_drop: Int = tile_size / 2

data Span { low: Int, high: Int }

fn Span.at(place: Int) -> Span { Span { low: place, high: place } }

fn Span.covers(self, other: Span) -> Bool { @low <= other.low and other.high <= @high }

// The span between the two cuts that are on either side of a place.
fn Span.around(place: Int, cuts: [Int]) -> Span {
  offset = place.floor_mod(tile_size)
  low = cuts.last_where(cut => cut <= offset) else (cuts[cuts.size - 1] - tile_size)
  next = cuts.first_where(cut => cut > offset) else (cuts[0] + tile_size)
  Span { low: place - offset + low, high: place - offset + next - 1 }
}

fn Span.split(self, cuts: [Int]) -> List<Span> {
  var parts = List<Span>(), low = @low
  while low <= @high {
    high = min(Span.around(low, cuts).high, @high)
    parts.push(Span { low, high })
    low = high + 1
  }

  parts
}

// Every body that's in this part of one zone, and has no more than this impetus.
data Patch { across: Span, down: Span, impetus: Impetus }

fn Patch.of(figure: Body, word: Word) -> Patch {
  Patch { across: Span.at(figure.x), down: Span.at(figure.y), impetus: Impetus.of(figure, word) }
}

fn Patch.zone(self) -> (Int, Int) {
  (Span.around(@across.low, cuts_across).low, Span.around(@down.low, cuts_down).low)
}

fn Patch.covers(self, other: Patch) -> Bool {
  @across.covers(other.across) and @down.covers(other.down) and @impetus.covers(other.impetus)
}

fn Patch.corners(self) -> [Body; 2] {
  [Body { x: @across.low, y: @down.low }, Body { x: @across.high, y: @down.high }]
}

fn Patch.nearest(self, spot: Spot) -> Body {
  Body { x: spot.x.clamp(@across.low, @across.high), y: spot.y.clamp(@down.low, @down.high) }
}

// The patches that these bodies might be in a tick later. The real walls stop their edges.
fn Patch.spread(self, word: Word, lane: Street) -> List<Patch> {
  var next = List<Patch>()
  for impetus in @impetus.choices(word, @corners(), lane) {
    var left = Body { x: @across.low, y: @down.low, speed_x: -impetus.pace }
    var right = Body { x: @across.high, y: @down.low, speed_x: impetus.pace }
    left.move_sideways(word, lane)
    right.move_sideways(word, lane)
    swept = Span { low: left.x, high: right.x }
    for across in swept.split(cuts_across) {
      next.append(Patch { across, down: @down, impetus }.rise_or_fall(word, lane))
    }
  }

  if word == :post {
    for box in lane.letterboxes {
      used = letterbox_for(@nearest(box.spot), lane) else continue
      next.push(Patch.of(Body.at(used.twin), word))
    }
  }

  next
}

fn Patch.rise_or_fall(self, word: Word, lane: Street) -> List<Patch> {
  way = down_for(word)
  (top, bottom) = if way > 0 { (@down.low, @down.high) } else { (@down.high, @down.low) }
  var highest = Body { x: @across.low, y: top, speed_y: @impetus.sink * way }
  var lowest = Body { x: @across.low, y: bottom, speed_y: fastest_drop * way }
  highest.move_vertically(word, lane)
  lowest.move_vertically(word, lane)

  swept = Span { low: min(highest.y, lowest.y), high: max(highest.y, lowest.y) }
  var next = swept.split(cuts_down).map(down => Patch { ..self, down })
  if lowest.is_standing {
    next.push(Patch { across: @across, down: Span.at(lowest.y), impetus: @impetus.on_landing() })
  }

  next
}

pub type Survey {
  patches: Map<(Int, Int), List<Patch>> = Map(),
  pub readonly leads_to: Set<Stop> = Set(),
}

pub fn Survey.new(lane: Street, from: Stop) -> Survey {
  word = from.word
  spot = if from.chair is some(index) { lane.chairs[index].spot } else { lane.start }
  var survey = Survey {}, open = Heap<Patch>()
  survey.add(Patch.of(Body.at(spot), word), edit open)
  while open.pop(is_livelier) is some(patch) {
    is_superseded = not survey.patches.get_or_insert(patch.zone(), []).has(patch)
    if is_superseded or survey.is_caught(patch, from, lane) { continue }
    if patch.corners().all(it => it.has_fallen(word, lane)) { continue }
    for next in patch.spread(word, lane) { survey.add(next, edit open) }
  }

  survey
}

// Any order would do, but the liveliest patches cover the most, which saves following the others.
fn is_livelier(a: Patch, b: Patch) -> Bool {
  (one, other) = (a.impetus, b.impetus)
  (-one.grace_ticks, -one.skim_ticks, one.sink, a.down.low)
    < (-other.grace_ticks, -other.skim_ticks, other.sink, b.down.low)
}

fn Survey.add(edit self, patch: Patch, edit open: Heap<Patch>) {
  edit known = @patches.get_or_insert(patch.zone(), [])
  if known.any(it => it.covers(patch)) { return }
  known.retain(it => not patch.covers(it))
  known.push(patch)
  open.push(patch, is_livelier)
}

// Notes each chair that might catch a part of the patch, and returns whether one catches it all.
fn Survey.is_caught(edit self, patch: Patch, from: Stop, lane: Street) -> Bool {
  if is_caught_by(patch.nearest(lane.mayors_chair), lane.mayors_chair) {
    @leads_to.add(Stop { word: from.word, chair: none, has_arrived: true })
    if patch.corners().all(it => is_caught_by(it, lane.mayors_chair)) { return true }
  }

  for index, chair in lane.chairs {
    if from.chair == index or not chair.barber.catches(from.word) { continue }
    if not is_caught_by(patch.nearest(chair.spot), chair.spot) { continue }
    @leads_to.add(Stop { word: chair.barber.hear(from.word), chair: index, has_arrived: false })
    if patch.corners().all(it => is_caught_by(it, chair.spot)) { return true }
  }

  false
}

pub fn Survey.allows(self, figure: Body, word: Word) -> Bool {
  patch = Patch.of(figure, word)
  @patches.get(patch.zone()) is some(known) and known.any(it => it.covers(patch))
}

// A survey from each stop that a journey down this street might make.
pub fn survey_street(lane: Street) -> Map<Stop, Survey> {
  var surveys = Map<Stop, Survey>()
  var waiting: List<Stop> = [Stop { word: truth, chair: none, has_arrived: false }]
  while waiting.pop() is some(stop) {
    if stop.has_arrived or surveys.has(stop) { continue }
    survey = Survey(lane, stop)
    for next in survey.leads_to { waiting.push(next) }
    surveys[stop] = survey
  }

  surveys
}

test "the surveyor lets a goat over just the gaps that a leap on the very best tick can clear" {
  gap = each(1..=9)
  lane = small_street(["S..{".".repeat(gap)}...M", "###{".".repeat(gap)}####"])

  // Seven tiles leave a hundredth of one to spare, so the run-up needs just the right shuffle.
  leaps = List.filled_by(20 * 40, way => Route.parse("r{way / 40} n1 r{way % 40} R200"))
  expect leaps.any(leap => leap.ending(lane) == Word.goat) == (gap <= 7)
  survey = Survey(lane, Stop { word: :goat, chair: none, has_arrived: false })
  expect survey.leads_to.has(Stop { word: :goat, chair: none, has_arrived: true }) == (gap <= 7)
}

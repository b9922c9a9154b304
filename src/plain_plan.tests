// Compares running orders with a plain version of the rules, which tries every order. It takes each
// object's assessment and track as given, and shares no other code with the planner.
import random
import ./catalog { SkyObject }
import ./fixtures { Scene, between, equator_lodge, listed, risen_by }
import ./night { Night }
import ./plan { Plan, Slot }
import ./rating { Assessment }
import ./request { Break, PlanRequest }
import ./runs { Run }
import ./lodge
import ./optics

// A drawn evening and request, with the plain version of each rule as a method.
data PlainPlanner {
  night: Night,
  objects: List<SkyObject>,  // Each is named for its row.
  assessments: List<Assessment>,
  wanted: PlanRequest,
  lenient: Night,  // The same night, if a showpiece only had to be worthwhile.
}

fn lodge_with(showpiece: lodge.Standard) -> lodge.Lodge {
  lodge.Lodge {
    ..equator_lodge,
    thresholds: lodge.Thresholds { ..equator_lodge.thresholds, showpiece },
  }
}

// A planet needs a higher power to be a showpiece here.
const strict_lodge = lodge_with(lodge.Standard {
  ..equator_lodge.thresholds.showpiece,
  framing: optics.Framing { ..fixtures.framing, min_apparent_size_arcmin: 100.0 },
})

// What to draw an evening from. The objects start between these many degrees past their rising.
data Recipe { seed: Int, least_risen: F64, most_risen: F64 }

fn recipes() -> List<Recipe> {
  anywhere = List.filled_by(2_000, seed => Recipe { seed, least_risen: 0.0, most_risen: 160.0 })

  // Many of these objects are showpieces only at first, so must-sees have to be lowered.
  sinking = List.filled_by(500, i => {
    Recipe { seed: anywhere.size + i, least_risen: 130.0, most_risen: 148.0 }
  })

  anywhere + sinking
}

// Towers break up the windows, so that objects compete for the same minutes.
fn draw(recipe: Recipe) -> PlainPlanner {
  var rng = random.new(recipe.seed), ridges = ""
  for sector in 0..18 {
    (foot, width) = (F64(sector) * 20.0, between(edit rng, 0.1, 17.0))
    ridges.add("{foot},0\n{foot + 0.01},85\n{foot + width},85\n{foot + width + 0.01},0\n")
  }

  minutes = 30 + rng.below(100)
  scene = Scene { lodge: strict_lodge, ridges, minutes, guests: u16(1 + rng.below(12)) }
  night = scene.night()
  objects = List.filled_by(6 + rng.below(10), row => {
    (kind, size) = [("star", ""), ("cluster", "10"), ("planet", "1")][rng.below(3)]
    ra = risen_by(between(edit rng, recipe.least_risen, recipe.most_risen))
    dec = rng.below(100) - 50
    listed("{row},{kind},{ra},{dec},{[1, 1, 9][rng.below(3)]},{size},")
  })

  var names: List<Text> = objects.map(object => object.name)
  rng.shuffle(edit names)
  max_objects = 1 + rng.below(7)
  must_count = rng.below(min(max_objects, 4) + 1)
  break_start = fixtures.start + 30s * rng.below(2 * minutes - 30)
  wanted = PlanRequest {
    max_objects,
    must_see: names[..must_count],
    omit: names[must_count..must_count + rng.below(3)],
    break_time: if rng.below(2) == 0 {
      Break { start: break_start, end: break_start + 30s * (1 + rng.below(30)) }
    } else {
      none
    },
  }

  assessments = objects.map(object => rating.assess(night, object))
  lenient = Scene { ..scene, lodge: lodge_with(strict_lodge.thresholds.worthwhile) }.night()
  PlainPlanner { night, objects, assessments, wanted, lenient }
}

fn PlainPlanner.allows(self, row: Int, start: Int) -> Bool {
  (session, end) = (@night.session, start + @night.minutes_needed())
  if @wanted.break_time is some(pause) {
    if max(session.time_of(start), pause.start) < min(session.time_of(end), pause.end) {
      return false
    }
  }

  @assessments[row].windows.any(window => window.first <= start and end <= window.last)
}

fn PlainPlanner.fit(self, rows: [Int], from: Int) -> Bool {
  rows.is_empty() or rows.any(row => @start_as_first(row, rows, from) is not none)
}

// Returns the row's earliest start, if the others fit after it. A later one would leave them less.
fn PlainPlanner.start_as_first(self, row: Int, rows: [Int], from: Int) -> Int? {
  for start in from..@night.session.minutes() {
    if not @allows(row, start) { continue }
    others = rows.filter(other => other != row)
    return if @fit(others, start + @night.minutes_needed()) { start } else { none }
  }

  none
}

// A must-see that's lowered has its assessment replaced.
fn PlainPlanner.choose(edit self) -> List<Int> {
  var chosen = List<Int>()
  for row in @wanted.must_see.filter_map(name => name.to_int()) {
    if @assessments[row].rating == :showpiece and not @fit(chosen + [row], 0) {
      @assessments[row] = Assessment {
        ..rating.assess(@lenient, @objects[row]),
        rating: :worthwhile,
      }
    }

    if @fit(chosen + [row], 0) { chosen.push(row) }
  }

  while chosen.size < @wanted.max_objects { chosen.push(@next_choice(chosen) else break) }
  chosen
}

fn PlainPlanner.next_choice(self, chosen: [Int]) -> Int? {
  for fewest in 0..=chosen.size {
    for grade in [rating.Rating.showpiece, :worthwhile] {
      for row, object in @objects {
        if chosen.has(row) or @wanted.omit.has(object.name) { continue }
        if chosen.count(other => @objects[other].kind == object.kind) != fewest { continue }
        if @assessments[row].rating == grade and @fit(chosen + [row], 0) { return row }
      }
    }
  }

  none
}

fn PlainPlanner.peak(self, row: Int) -> Int {
  altitudes = @night.track(@objects[row]).map(sample => sample.direction.altitude)
  var highest = 0
  for minute, altitude in altitudes {
    if altitude > altitudes[highest] { highest = minute }
  }

  highest
}

// Returns each slot's row, start and end.
fn PlainPlanner.slots(self, rows: [Int], from: Int) -> List<(Int, Int, Int)> {
  options = rows.filter_map(row => (try @start_as_first(row, rows, from), @peak(row), row))
  (start, _, first) = options.min() else return []
  end = start + @night.minutes_needed()
  [(first, start, end)] + @slots(rows.filter(row => row != first), end)
}

fn is_lowered(assessment: Assessment) -> Bool {
  assessment.rating == :worthwhile and assessment.limit is none
}

test "a plan is the one that trying every order gives" {
  set_time_limit(120s)
  var full = 0, crowded_out = 0, in_later_window = 0, lowered = 0, lowered_in_vain = 0
  for recipe in recipes() {
    var plain = draw(recipe)
    made = plan.make(plain.night, plain.objects, plain.wanted)
    chosen = plain.choose()
    slots = made.slots.map(slot => (Int(slot.row), Int(slot.time.first), Int(slot.time.last)))
    expect (recipe, slots) == (recipe, plain.slots(chosen, 0))
    expect made.left_out.map(missed => "{missed.row}")
      == plain.wanted.must_see.filter(name => not chosen.any(row => "{row}" == name))
    expect made.slots.all(slot => slot.assessment == plain.assessments[slot.row])
    expect made.left_out.all(missed => missed.assessment == plain.assessments[missed.row])

    lowered += made.slots.count(slot => is_lowered(slot.assessment))
    lowered_in_vain += made.left_out.count(missed => is_lowered(missed.assessment))
    if slots.size == plain.wanted.max_objects { full += 1 }
    crowded_out += made.left_out.count(missed => plain.fit([missed.row], 0))
    in_later_window += made.slots.count(slot => slot.time.first > slot.assessment.windows[0].last)
  }

  // The evenings have to keep reaching the hard cases.
  expect 400 < full < 1_600 and crowded_out > 50 and in_later_window > 50
  expect lowered > 25 and lowered_in_vain > 25
}

// Returns whether these slots could go in this order, with none earlier than it is now.
fn PlainPlanner.fit_in_order(self, slots: [Slot], from: Int) -> Bool {
  slot = slots.first() else return true
  for start in max(from, slot.time.first)..@night.session.minutes() {
    if @allows(slot.row, start) {
      return @fit_in_order(slots[1..], start + slot.time.minutes())
    }
  }

  false
}

// Moves each slot to its next round time, whether it fits or not. The session starts on the hour.
fn next_round_times(slots: [Slot], from: Int, step: Int) -> List<Int> {
  slot = slots.first() else return []
  start = max(from, slot.time.first).round_up(step)
  [start] + next_round_times(slots[1..], start + slot.time.minutes(), step)
}

// Gives each slot the first start that works, preferring a round one.
fn PlainPlanner.safe_round_times(self, slots: [Slot], from: Int, step: Int) -> List<Int> {
  slot = slots.first() else return []
  options = List
    .filled_by(@night.session.minutes(), minute => minute)
    .filter(minute => minute >= max(from, slot.time.first) and @allows(slot.row, minute))
    .filter(minute => @fit_in_order(slots[1..], minute + slot.time.minutes()))
  start = options.first_where(minute => minute % step == 0) else options[0]
  [start] + @safe_round_times(slots[1..], start + slot.time.minutes(), step)
}

test "slots take their next round times if those all work, and nothing else in a plan changes" {
  set_time_limit(120s)
  var plainly_moved = 0, moved_further = 0, not_all_round = 0
  for recipe in recipes() {
    var plain = draw(recipe)
    step = [5, 10, 15][recipe.seed % 3]
    before = plan.make(plain.night, plain.objects, plain.wanted)
    for slot in before.slots { plain.assessments[slot.row] = slot.assessment }
    next = next_round_times(before.slots, 0, step)
    all_work =
      List.filled_by(next.size, i => i).all(i => plain.allows(before.slots[i].row, next[i]))
    starts = if all_work { next } else { plain.safe_round_times(before.slots, 0, step) }
    slots = List.filled_by(starts.size, i => {
      time = Run { first: starts[i], last: starts[i] + before.slots[i].time.minutes() }
      Slot { ..before.slots[i], time }
    })

    wanted = PlanRequest { ..plain.wanted, round_to: step }
    expect (recipe, plan.make(plain.night, plain.objects, wanted))
      == (recipe, Plan { ..before, slots })

    if all_work {
      if slots != before.slots { plainly_moved += 1 }
    } else if starts.all(start => start % step == 0) {
      moved_further += 1
    } else {
      not_all_round += 1
    }
  }

  // The evenings have to keep reaching each case.
  expect plainly_moved > 500 and moved_further > 25 and not_all_round > 500
}

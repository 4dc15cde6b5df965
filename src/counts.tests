import ./pilot { Pilot, airfield, launched, noon }

const calm = Wind { from_degrees: 0, knots: 0 }
const westerly = Wind { from_degrees: 270, knots: 12 }

fn counts_of(gliders: [Pilot], reported: Wind = calm) -> Counts {
  flights = gliders.map(glider => glider.flight())
  Counts.of(flights, air_of(flights, reported) else panic("a wind was reported"))
}

fn cell_at(east: Int, north: Int) -> Cell {
  airfield.moved(Vector { east: F64(east), north: F64(north) }).cell()
}

// Returns the thermals and the blanks.
fn Counts.in_cell(self, cell: Cell) -> (Int, Int) {
  var total = Count {}
  for slot, count in @by_slot {
    if slot.cell == cell { total.add(count) }
  }

  (total.thermals, total.blanks)
}

// Glides from 5.7 km to 20.7 km north of the airfield, and from 690 m down to 90 m.
fn sled_ride(delay: Int = 0) -> Pilot {
  var glider = launched(start: noon + delay)
  glider.glide(600)
  glider
}

// Takes the same way, but climbs 10 km north of the airfield.
fn climber(delay: Int = 0) -> Pilot {
  var glider = launched(start: noon + delay)
  glider.glide(172)
  glider.circle(6)
  glider.glide(200)
  glider
}

test "a glide is a blank for each cell that it crosses, but not on tow or when about to land" {
  counts = counts_of([sled_ride()])
  expect counts.in_cell(cell_at(0, each(7000, 10_000, 18_000))) == (0, 1)
  expect counts.in_cell(cell_at(0, each(2000, 20_500))) == (0, 0)
  expect counts.in_cell(cell_at(1100, 10_000)) == (0, 0)
}

test "the way into a thermal and out again isn't held against it" {
  expect counts_of([climber()]).in_cell(cell_at(0, 10_000)) == (1, 0)
}

test "a gaggle counts once, whether or not it finds anything" {
  counts = counts_of([climber(), climber(delay: 30), climber(delay: 90), sled_ride(delay: 60)])
  expect counts.in_cell(cell_at(0, 10_000)) == (1, 0)
  expect counts.in_cell(cell_at(0, 8000)) == (0, 1)
}

test "later crossings count again, however steady the traffic is" {
  gliders = [climber()] + List.filled_by(13, index => sled_ride(delay: 1800 + 300 * index))
  expect counts_of(gliders).in_cell(cell_at(0, 10_000)) == (1, 7)
}

test "flying straight through lift counts neither way" {
  var glider = launched()
  glider.glide(145)
  glider.fly(55, climb: 1.0)
  glider.glide(100)
  expect counts_of([glider]).in_cell(cell_at(0, 10_000)) == (0, 0)
}

test "a blank is traced upwind, and kept under its wind and hour" {
  var glider = launched(westerly.velocity(), start: noon + 3600)
  glider.glide(600)
  counts = counts_of([glider], westerly)

  // At 10 km north it's 2,170 m east and 518 m up, in air that took 207 s to rise.
  conditions = Conditions { wind_east: 12, wind_north: 0, hours: [13] }
  expect counts.by_slot.get(Slot { cell: cell_at(890, 10_000), conditions }) == Count { blanks: 1 }
  expect counts.in_cell(cell_at(2170, 10_000)) == (0, 0)
  expect counts.overflown.has(cell_at(2170, 10_000))
  expect not counts.overflown.has(cell_at(890, 10_000))
}

fn over_airfield(time: Int, height: Int) -> Sample {
  Sample { time: noon + time, at: airfield, height }
}

fn crossing(start: Int, seconds: Int = 20, loss: Int = 20, to_height: Int = 500) -> List<Sample> {
  [over_airfield(start, to_height + loss), over_airfield(start + seconds, to_height)]
}

// Returns how many of these crossings of the airfield's cell found nothing, in still air.
fn blanks_of(glides: [List<Sample>], climbs: [circling.Circling] = []) -> Int {
  flights = [Flight { ..launched().flight(), circlings: climbs, glides }]
  Counts.of(flights, air_of(flights, calm) else panic("a wind was reported"))
    .in_cell(airfield.cell()).1
}

test "a crossing found nothing if it lasted 10 s, above 150 m, and sank at 0.3 m/s" {
  expect blanks_of([crossing(0, seconds: 10, loss: 3, to_height: 150)]) == 1
  expect blanks_of([crossing(0, seconds: 9)]) == 0
  expect blanks_of([crossing(0, seconds: 100, loss: 29)]) == 0
  expect blanks_of([crossing(0, to_height: 149)]) == 0
}

test "empty crossings within 10 minutes of a first are one, in whatever order they're met" {
  expect blanks_of([crossing(0), crossing(599)]) == 1
  expect blanks_of([crossing(0), crossing(599), crossing(600)]) == 2
  expect blanks_of([crossing(1200), crossing(600), crossing(0)]) == 3
}

test "a crossing within 5 minutes of the cell's thermal isn't held against it" {
  climb = circling.Circling { entry: over_airfield(1000, 500), exit: over_airfield(1100, 700) }
  expect blanks_of([crossing(each(680, 1400))], [climb]) == 0
  expect blanks_of([crossing(each(679, 1401))], [climb]) == 1
}

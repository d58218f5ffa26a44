import codec
import sha256
import ./drama { News }
import ./week { Move, Week }

// Plays a week as a washer who has read the casting, and returns the moves.
pub fn perfect_moves(number: TowerNumber) -> List<Move> {
  casting = cast(number)
  var washer = Washer { week: Week(casting.people) }
  for column in casting.route {
    for room in rooms_down(column) {
      washer.play(if room.floor == 12 { :drop(column) } else { :work(:lower) })
      for person in casting.people { washer.call_on(person, room) }
    }

    washer.play(:go_home)
  }

  washer.moves
}

type Washer { week: Week, moves: List<Move> = [] }

fn Washer.play(edit self, move: Move) {
  expect @week.allows(move)
  @week.play(move)
  @moves.push(move)
}

fn Washer.call_on(edit self, person: Person, room: Room) {
  is_errand = person.plan.errand?.room == room
  match person.part {
    :keeper(plot) if is_errand => @watch(:secret(plot))
    :seeker(plot) if is_errand => @tell(person, room, :secret(plot))
    :seeker(plot) if plot.is_long and person.new_plan.errand?.room == room => @watch(:answer(plot))
    :keeper(plot) if plot.is_long and person.plan.desk == room => @tell(person, room, :answer(plot))
    else => return
  }
}

fn Washer.watch(edit self, news: News) {
  while not @week.log.has_witnessed(news) { @play(:work(:linger)) }
}

fn Washer.tell(edit self, person: Person, room: Room, news: News) {
  while person.plan.room_at(@week.minute() + 3) != room { @play(:work(:tap)) }
  @play(:work(:write(news)))
}

test "in every tower, all six stories can end well in one week" {
  set_time_limit(120s)
  for number in 1..=tower_count {
    var week = Week(cast(number).people)
    for move in perfect_moves(number) { week.play(move) }
    expect week.is_over and week.plots().count(plot => week.ends_well(plot)) == 6
  }
}

fn rooms_of(plan: Plan) -> List<Room> {
  if plan.errand is some(errand) { [plan.desk, errand.room] } else { [plan.desk] }
}

test "left alone nobody meets, and news brings together only the people of one story" {
  people = cast(each(1..=999)).people
  for i, one in people {
    for other in people[..i] {
      expect not rooms_of(one.plan).any(room => rooms_of(other.plan).has(room))
      theirs = rooms_of(other.plan) + rooms_of(other.new_plan)
      can_meet = (rooms_of(one.plan) + rooms_of(one.new_plan)).any(room => theirs.has(room))
      expect can_meet == (one.part.plot() is not none and one.part.plot() == other.part.plot())
    }
  }
}

test "no two people share a name or an outfit" {
  people = cast(each(1..=999)).people
  expect people.size == 34
  expect Set.of(people.map(person => person.name)).size == 34
  expect Set.of(people.map(person => person.look % outfit_count)).size == 34
}

// The claims take any cast, so they don't know that a story has just two people.
test "each of a tower's six stories has one keeper and one seeker, and two need an answer" {
  parts = cast(each(1..=999)).people.map(person => person.part)
  plots = Plot.all.filter(plot => parts.any(part => part.plot() == plot))
  expect plots.size == 6 and plots.count(plot => plot.is_long) == 2
  for plot in plots {
    expect parts.count(part => part == :keeper(plot)) == 1
    expect parts.count(part => part == :seeker(plot)) == 1
  }
}

test "a number always gives the same tower, and another number gives another" {
  expect cast(7) == cast(7) and cast(7) != cast(8)
}

// A save holds only a tower's number, so these were recorded from the casting that players have. If
// one changes, their saved weeks will replay among other people. Don't record it again: give the
// new casting numbers of its own.
test fingerprint {
  1, 100   => "e5ca7eda4a1ad9f2"
  101, 200 => "81d465090c483565"
  201, 300 => "25df41b41f517774"
  301, 400 => "88167e66820bc5bc"
  401, 500 => "40df4e11b6d89e88"
  501, 600 => "a326ef33246b5490"
  601, 700 => "57fef3e311799b46"
  701, 800 => "6d6cbee5b830e2ef"
  801, 900 => "2942d1a45f683910"
  901, 999 => "6095d5aae11b389f"
}

fn fingerprint(first: TowerNumber, last: TowerNumber) -> Text {
  var hash = sha256.Sha256()
  for number in first..=last {
    for person in cast(number).people { hash.add("{number}: {describe(person)}\n") }
  }

  codec.hex(hash.digest()[..8])
}

// This is spelled out, so that renaming or adding a field leaves the fingerprints alone.
fn describe(person: Person) -> Text {
  part = match person.part {
    :keeper(plot) => "keeps {plot.name}"
    :seeker(plot) => "seeks {plot.name}"
    :bystander(pastime) => "enjoys {pastime.name}"
  }

  "{person.name} {person.look} {part}, {timetable(person.plan)}, {timetable(person.new_plan)}"
}

fn timetable(plan: Plan) -> Text {
  errand = plan.errand else return plan.desk.label()
  "{plan.desk.label()} {errand.room.label()} {errand.from}-{errand.until}"
}

// Fills a tower with people and stories. The same number always gives the same tower. Saved weeks
// rely on that, so casting.tests keeps a fingerprint of every one.
//
// So that every story can be brought to a happy end in one week, the caster first picks a route of
// five columns. It then lays each story out along that route, in the order that the news has to
// travel, at the times when a steady washer would pass.
import random { Rng }
import ./drama { Part, Pastime, Plot }
import ./people { Errand, Person, Plan }
import ./tower { Column, Room, rooms_down, shift_minutes, top_floor }

pub const tower_count = 999
pub type TowerNumber = Int where 1 <= it <= tower_count, "Choose a tower from 1 to 999."

// A look below `outfit_count` is a haircut and a shirt, and no two people share those. Its
// multiples choose the skin and the color of the hair.
pub const outfit_count = 48
const complexion_count = 30

const long_stories = 2
const short_stories = 4
const bystander_count = 22

// A steady washer takes this long over each floor, and needs this long at a window that matters.
const minutes_per_floor = 4
const visit_minutes = 10

// With more such windows in one column, that washer could fall too far behind.
const visits_per_column = 4

const names = """
  Alex Amal Ari Bao Billie Blair Casey Chidi Dana Devi Eden Eli Emeka Femi Frankie Gale Hao Harper
  Ira Jules Jun Kai Kiran Lee Lou Marlo Mika Nico Noor Oli Paz Quinn Remy Ren Robin Sam Sasha Sol
  Tam Teo Uri Val Wren Yuki Zia
  """

// The game never looks at `route`. The tests follow it, to show that the week can be won.
pub data Casting { people: List<Person>, route: List<Column> }

// Of the free rooms, `on_route` has those where news may be seen or delivered, in the route's
// order.
type Caster {
  rng: Rng,
  on_route: List<Room>,
  offices: List<Room>,
  names: List<Text>,
  outfits: List<Int>,
  people: List<Person> = [],
}

pub fn cast(number: TowerNumber) -> Casting {
  var rng = random.new(number)
  route = rng.sample(Column.all, Column.all.size)
  plots = rng.sample(Plot.all.filter(plot => plot.is_long), long_stories)
    + rng.sample(Plot.all.filter(plot => not plot.is_long), short_stories)
  pastimes = rng.sample(Pastime.all.flat_map(pastime => [pastime, pastime]), bystander_count)
  rooms = route.flat_map(rooms_down)
  visits = route.flat_map(column => rng.sample(rooms_down(column), visits_per_column))

  var caster = Caster {
    rng,
    on_route: rooms.filter(room => visits.has(room)),
    offices: rooms.filter(room => not visits.has(room)),
    names: names.words().list().map(name => Text(name)),
    outfits: List.filled_by(outfit_count, i => i),
  }

  for plot in plots {
    if plot.is_long { caster.add_long_story(plot) } else { caster.add_short_story(plot) }
  }

  for pastime in pastimes {
    plan = Plan { desk: caster.take_office() }
    caster.hire(:bystander(pastime), plan, new_errand: none)
  }

  Casting { people: caster.people, route }
}

fn Caster.add_short_story(edit self, plot: Plot) {
  rooms = @rooms_along_route(2)
  @on_route.retain(room => not rooms.has(room))
  secret = @errand_to(rooms[0])
  search = @errand_to(rooms[1])
  (keepers_desk, seekers_desk) = (@take_office(), @take_office())
  @hire(:keeper(plot), Plan { desk: keepers_desk, errand: secret }, new_errand: secret)
  @hire(:seeker(plot), Plan { desk: seekers_desk, errand: search }, new_errand: secret)
}

// The answer is delivered at the keeper's desk, so this draws rooms until the keeper will be in.
fn Caster.add_long_story(edit self, plot: Plot) {
  loop {
    rooms = @rooms_along_route(4)
    secret = @errand_to(rooms[0])
    delivery = arrival_at(rooms[3])
    if delivery < secret.until and secret.from <= delivery + visit_minutes { continue }

    @on_route.retain(room => not rooms.has(room))
    search = @errand_to(rooms[1])
    answer = @errand_to(rooms[2])
    seekers_desk = @take_office()
    @hire(:keeper(plot), Plan { desk: rooms[3], errand: secret }, new_errand: answer)
    @hire(:seeker(plot), Plan { desk: seekers_desk, errand: search }, new_errand: answer)
    return
  }
}

fn Caster.hire(edit self, part: Part, plan: Plan, new_errand: Errand?) {
  name = @names.swap_remove(@rng.below(@names.size))
  outfit = @outfits.swap_remove(@rng.below(@outfits.size))
  look = outfit + outfit_count * @rng.below(complexion_count)
  @people.push(Person { name, look, part, plan, new_plan: Plan { ..plan, errand: new_errand } })
}

fn Caster.take_office(edit self) -> Room { @offices.remove(@rng.below(@offices.size)) }

fn Caster.rooms_along_route(edit self, count: Size) -> List<Room> {
  chosen = @rng.sample(@on_route, count)
  @on_route.filter(room => chosen.has(room))
}

fn arrival_at(room: Room) -> Int { 2 + minutes_per_floor * (top_floor - room.floor) }

// An errand covers the steady washer's visit, and begins and ends on a round five minutes.
fn Caster.errand_to(edit self, room: Room) -> Errand {
  from = arrival_at(room) / 5 - @rng.below(3)
  until = (arrival_at(room) + visit_minutes) / 5 + 1 + @rng.below(2)
  Errand { room, from: max(5 * from, 0), until: min(5 * until, shift_minutes) }
}

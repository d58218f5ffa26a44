// A small tower that's laid out by hand, for tests to share.
import ./drama { Part }
import ./logbook { Deed }
import ./people { Errand, Person, Plan }
import ./tower { Column, Floor, Room }
import ./week { Week }

pub fn room(floor: Floor, column: Column) -> Room { Room { column, floor } }

fn person(name: Str, part: Part, desk: Room, errand: Errand?, new_errand: Errand?) -> Person {
  Person {
    name,
    look: 0,
    part,
    plan: Plan { desk, errand },
    new_plan: Plan { desk, errand: new_errand },
  }
}

// The cat's story is in column A. The friends' is in B, where its answer has to travel upward.
pub fn sample_week() -> Week {
  feeding = Errand { room: room(12, :a), from: 0, until: 20 }
  searching = Errand { room: room(5, :d), from: 15, until: 30 }
  writing = Errand { room: room(12, :b), from: 0, until: 30 }
  sulking = Errand { room: room(3, :c), from: 45, until: 60 }
  waiting = Errand { room: room(10, :b), from: 10, until: 40 }
  Week([
    person("Ada", :keeper(:cat), room(1, :e), feeding, feeding),
    person("Ben", :seeker(:cat), room(11, :a), searching, feeding),
    person("Cleo", :keeper(:friends), room(2, :e), writing, waiting),
    person("Dev", :seeker(:friends), room(11, :b), sulking, waiting),
    person("Edie", :bystander(:nap), room(10, :a), none, none),
  ])
}

pub fn work(edit week: Week, deeds: [Deed]) {
  for deed in deeds {
    expect week.allows(:work(deed))
    week.play(:work(deed))
  }
}

// Leaves the seat at 12A at 9:06, with news of the cat.
pub fn week_with_news() -> Week {
  var week = sample_week()
  week.play(:drop(:a))
  work(edit week, [:linger, :linger])
  week
}

// Leaves the seat at 10A at 9:10, at the end of Edie's strip, after a glance at Ada and at Ben.
pub fn week_at_edie() -> Week {
  var week = sample_week()
  week.play(:drop(:a))
  work(edit week, [:lower, :lower, :linger, :linger])
  week
}

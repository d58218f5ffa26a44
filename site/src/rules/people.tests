const desk = Room { column: :a, floor: 9 }
const kitchen = Room { column: :b, floor: 4 }
const archive = Room { column: :c, floor: 2 }

fn occupant(part: Part) -> Occupant {
  plan = Plan { desk, errand: Errand { room: kitchen, from: 20, until: 40 } }
  new_plan = Plan { desk, errand: Errand { room: archive, from: 5, until: 30 } }
  Occupant(Person { name: "Ines", look: 0, part, plan, new_plan })
}

fn note_at_desk(news: News, minute: Minute) -> Note {
  Note { news, room: desk, day: :monday, minute }
}

test "an errand includes its first minute and not its last" {
  ines = occupant(:seeker(:cat))
  expect ines.room_at(:monday, 19) == desk and ines.room_at(:monday, 20) == kitchen
  expect ines.room_at(:friday, 39) == kitchen and ines.room_at(:friday, 40) == desk
}

test "a reader stays at the glass for three minutes, and then follows the new plan" {
  var ines = occupant(:seeker(:cat))
  ines.notice(note_at_desk(:secret(:cat), 10), :monday, 10)
  expect ines.room_at(:monday, 12) == desk
  expect ines.scene_alone(:monday, 12) == :realization(:secret(:cat))
  expect ines.room_at(:monday, 13) == archive and ines.room_at(:tuesday, 10) == archive
  expect ines.scene_alone(:monday, 35) == :relief(:cat)
}

test "news of another story, or of one's own secret, changes nothing" {
  var ines = occupant(each(Part.seeker(:ring), Part.keeper(:cat), Part.bystander(:nap)))
  ines.notice(note_at_desk(:secret(:cat), 10), :monday, 10)
  expect ines.reading is none
}

test "a note is missed by someone who is out, or back too late" {
  var ines = occupant(:seeker(:cat))
  ines.notice(note_at_desk(:secret(:cat), 25), :monday, 25)
  ines.notice(note_at_desk(:secret(:cat), 25), :monday, 40)
  ines.notice(note_at_desk(:secret(:cat), 26), :tuesday, 40)
  expect ines.reading is none
  ines.notice(note_at_desk(:secret(:cat), 26), :monday, 40)
  expect ines.reading?.minute == 40
}

test "a secret shows only on the errand" {
  ines = occupant(:keeper(:ring))
  expect ines.scene_alone(:monday, 10) == :hint(:secret(:ring))
  expect ines.scene_alone(:monday, 25) == :reveal(:secret(:ring))
}

test "in a long plot, the seeker has an answer only after learning the secret" {
  var ines = occupant(:seeker(:job))
  expect ines.scene_alone(:monday, 25) == :worry(:job)
  ines.notice(note_at_desk(:secret(:job), 10), :monday, 10)
  expect ines.scene_alone(:monday, 25) == :reveal(:answer(:job))
}

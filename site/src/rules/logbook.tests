const stowaway = Sight { who: 4, scene: :reveal(:secret(:cat)) }

fn log_of(deeds: [Deed]) -> Logbook {
  var log = Logbook()
  for i, deed in deeds {
    room = Room { column: :b, floor: 12 }
    log.add(Stop { day: :monday, minute: 2 * (i + 1), room, deed, sight: stowaway })
  }

  log
}

test "news is witnessed at the third panel" {
  expect not log_of([:lower, :linger]).has_witnessed(:secret(:cat))
  log = log_of([:lower, :linger, :linger])
  expect log.has_witnessed(:secret(:cat))
  expect not log.has_witnessed(:secret(:ring)) and not log.has_witnessed(:answer(:cat))
}

test "a tap turns no panel, and a strip has only three" {
  expect log_of([:lower, :tap, :tap]).panels_read(stowaway) == 1
  expect log_of([:lower, :linger, :linger, :linger]).panels_read(stowaway) == 3
  expect log_of([:lower]).panels_read(Sight { ..stowaway, who: 5 }) == 0
}

test "the log knows who was tapped for, and each day's column" {
  log = log_of([:lower, :tap])
  expect log.has_tapped_for(4) and not log.has_tapped_for(5)
  expect not log_of([:lower, :linger]).has_tapped_for(4)
  expect log.column_on(:monday) == :b and log.column_on(:tuesday) is none
}

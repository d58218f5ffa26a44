// What the washer writes in the soap. A message never names its reader, since that's the puzzle.
import ../rules/drama { News }
import ../rules/stories { source_of }
import ../rules/week { Week }

pub fn message(week: Week, news: News) -> Text {
  source = source_of(week, news)
  name = week.occupants[source.sight.who].person.name
  room = source.errand.room.label()
  match news {
    :secret(:friends) => "{name} is sorry"
    :secret(:job) => "{name} needs the red ledger"
    :secret(:flowers) => "The flowers are from {name}"
    :secret(:cat) => "The cat is safe in {room}"
    :secret(:ring) => "{name} has found a ring"
    :secret(:birthday) => "There's a cake for you in {room}"
    :secret(:duet) => "{name} plays the trumpet"
    :secret(:fern) => "{name} can cure a fern"
    :secret(:chess) => "{name} wants a game of chess"
    :answer(:friends) => "{name} is waiting in {room}"
    :answer(:job) => "{name} has found the ledger"
    :answer(_) => "{name} has a ticket for you"
  }
}

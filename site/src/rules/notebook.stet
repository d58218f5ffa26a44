// What the washer has found out so far. All of it comes from the logbook, or from a note that was
// read.
import ./drama { News }
import ./logbook { Sight }
import ./tower { Room }
import ./week { Week }

pub data Witnessed { news: News, room: Room, sight: Sight }

// Lists the news that has yet to reach its reader, oldest first.
pub fn carried_news(week: Week) -> List<Witnessed> {
  claim every item in result {
    week.log.has_witnessed(item.news) and not week.is_delivered(item.news)
  }

  var carried = List<Witnessed>()
  for stop in week.log.stops {
    sight = stop.sight else continue
    :reveal(news) = sight.scene else continue
    if not week.log.has_witnessed(news) or week.is_delivered(news) { continue }
    if not carried.any(item => item.news == news) {
      carried.push(Witnessed { news, room: stop.room, sight })
    }
  }

  carried
}

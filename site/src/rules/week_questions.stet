// Questions about a week: who is who in its stories, and how far each story has got.
part of week

pub fn Week.position_of(self, part: Part) -> Size {
  @occupants.find_where(occupant => occupant.person.part == part) else panic("nobody plays that")
}

pub fn Week.who_plays(self, part: Part) -> read Occupant { @occupants[@position_of(part)] }

pub fn Week.owner_of(self, desk: Room) -> read Occupant? {
  @occupants.first_where(occupant => occupant.person.plan.desk == desk)
}

pub fn Week.is_delivered(self, news: News) -> Bool {
  claim result == has_been_read(news, @occupants)

  @occupants.any(occupant => occupant.reading?.note.news == news)
}

spec fn has_been_read(news: News, occupants: [Occupant]) -> Bool {
  any occupant in occupants {
    occupant.reading is some(reading) and reading.note.news == news
  }
}

pub fn Week.ends_well(self, plot: Plot) -> Bool {
  spec is_answered = not plot.is_long or has_been_read(:answer(plot), @occupants)
  claim result == (has_been_read(:secret(plot), @occupants) and is_answered)

  plot.news().all(news => @is_delivered(news))
}

pub fn Week.plots(self) -> List<Plot> {
  parts = @occupants.map(occupant => occupant.person.part)
  parts.filter(part => part is :keeper(_)).filter_map(part => part.plot())
}

// On Friday, the stories are put into words at last.
import ../rules/drama { Plot, Scene }
import ../rules/stories { Outcome, Story }
import ../rules/week { Week }

pub table title(plot: Plot) -> Str {
  :friends  => "The Torn Photograph"
  :job      => "The Red Ledger"
  :flowers  => "No Name on the Card"
  :cat      => "The Stowaway"
  :ring     => "Something in the Coffee"
  :birthday => "One Balloon"
  :duet     => "Half a Duet"
  :fern     => "The Last Frond"
  :chess    => "Both Sides of the Board"
}

pub table verdict(outcome: Outcome) -> Str {
  :mended        => "Mended"
  :half_mended   => "One message short"
  :written       => "Written, but never arrived"
  :never_written => "You knew, but never told"
  :glimpsed      => "Only glimpsed"
  :heard_of      => "Only heard of"
  :missed        => "Missed entirely"
}

pub table chapter_title(scene: Scene) -> Str {
  :reveal(:secret(_)) => "The secret"
  :reveal(:answer(_)) => "The answer"
  :reunion(_)         => "The ending"
  else                => "The trouble"
}

pub fn epilogue(week: Week, story: Story) -> Text {
  keeper = week.who_plays(:keeper(story.plot)).person.name
  seeker = week.who_plays(:seeker(story.plot)).person.name
  match story.outcome {
    :mended => happy_ending(story.plot, keeper, seeker)
    :half_mended => "{seeker} read your news, and had an answer ready. {keeper} never heard it."
    else => sad_ending(story.plot, keeper, seeker)
  }
}

fn happy_ending(plot: Plot, keeper: Str, seeker: Str) -> Text {
  match plot {
    :friends =>
      "{keeper} and {seeker} taped the photo together. The coffee went cold as they talked."
    :job => "{keeper} got the ledger, and tore up the pink slip. {seeker} still has a job."
    :flowers => "{keeper} signed the last card. {seeker} didn't watch much of the film."
    :cat => "{seeker} has the cat back, and {keeper} has visiting rights."
    :ring => "{keeper} rinsed the ring, and {seeker} wore it home. Nobody there need ever know."
    :birthday => "{seeker} found the party, and was kind enough to look surprised for {keeper}."
    :duet => "{keeper} and {seeker} play tonight at eight. They've named a tune after you."
    :fern => "{keeper} took the fern off coffee. {seeker} has counted two new fronds."
    :chess => "{seeker} won in nineteen moves. {keeper} has never been so glad to lose."
  }
}

fn sad_ending(plot: Plot, keeper: Str, seeker: Str) -> Text {
  match plot {
    :friends =>
      "{keeper} was sorry all week, and {seeker} never knew. They take separate elevators."
    :job => "{keeper} only wanted the ledger. {seeker} was let go without ever learning why."
    :flowers =>
      "{keeper} has stopped buying flowers. {seeker} thinks they were meant for someone else."
    :cat => "{keeper} has named the cat Invoice. {seeker} still puts out the bowl."
    :ring => "The ring lies in {keeper}'s drawer. {seeker} went home with one hand in a pocket."
    :birthday => "{seeker} left early, sure that nobody cared. {keeper} ate the whole cake."
    :duet => "{seeker} called off the show, a few doors from {keeper} and a trumpet."
    :fern => "{seeker}'s fern went out with the trash. {keeper} could have saved it in a day."
    :chess => "{keeper} is still unbeaten, and {seeker} still eats alone."
  }
}

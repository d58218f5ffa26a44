// The vocabulary that the comics are written in.

pub type Pose =
  | stand
  | hold
  | reach
  | ponder
  | clutch
  | slump
  | search
  | cheer
  | shrug
  | wave
  | run
  | whisper

pub type Mood = calm | happy | fond | sad | cross | shocked | shifty | asleep

// `partner` is the face of the other person in the story, or of whoever a rumor is about.
pub type Prop =
  | partner
  | question
  | surprise
  | heart
  | heartbreak
  | star
  | snore
  | music
  | rain
  | island
  | door
  | clock
  | diary
  | photo
  | letter
  | bin
  | phone
  | cup
  | cups
  | ledger
  | pink_slip
  | carton
  | bouquet
  | tickets
  | cat
  | bowl
  | ring
  | magnifier
  | cake
  | balloon
  | trumpet
  | guitar
  | fern
  | wilted_fern
  | watering_can
  | pawn
  | plane
  | sandwich
  | chart
  | dumbbell
  | cards
  | yarn
  | fish

// The caption is never drawn. It stands in for the picture, for those who can't see it.
pub data Panel {
  caption: Text,
  pose: Pose,
  mood: Mood,
  holds: Prop?,
  beside: Prop?,
  thinks: List<Prop>,
}

pub fn Panel.new(
  caption: Str,
  pose: Pose,
  mood: Mood,
  holds: Prop? = none,
  beside: Prop? = none,
  thinks: [Prop] = [],
) -> Panel {
  Panel { caption, pose, mood, holds, beside, thinks }
}

// A panel's place in its strip.
pub type Beat = Int where 1 <= it <= 3

// The strips that belong to one plot each. A worry and the news that would end it always have a
// picture in common, which is how a player can tell whom to write to.
import ../rules/drama { News, Plot }
import ./panel { Beat, Panel, Prop }

pub table emblem(news: News) -> Prop {
  :secret(:friends)  => :photo
  :secret(:job)      => :pink_slip
  :secret(:flowers)  => :bouquet
  :secret(:cat)      => :cat
  :secret(:ring)     => :ring
  :secret(:birthday) => :cake
  :secret(:duet)     => :trumpet
  :secret(:fern)     => :fern
  :secret(:chess)    => :pawn
  :answer(:friends)  => :cups
  :answer(:job)      => :ledger
  :answer(_)         => :tickets
}

pub table secret_emblem_name(plot: Plot) -> Str {
  :friends  => "a torn photo"
  :job      => "a pink slip"
  :flowers  => "a bouquet"
  :cat      => "a cat"
  :ring     => "a ring"
  :birthday => "a cake"
  :duet     => "a trumpet"
  :fern     => "a fern"
  :chess    => "a pawn"
}

pub table secret_panel(plot: Plot, beat: Beat) -> Panel {
  :friends  | 1 => Panel("gazes at half of a torn photo", :hold, :sad, holds: :photo)
  :friends  | 2 => Panel("writes to someone", :hold, :calm, holds: :letter, beside: :photo, thinks: [:partner])
  :friends  | 3 => Panel("bins the apology", :slump, :sad, beside: :bin, thinks: [:partner, :heart])
  :job      | 1 => Panel("hunts for a red ledger", :search, :cross, thinks: [:ledger, :question])
  :job      | 2 => Panel("decides who lost it", :clutch, :cross, thinks: [:partner, :ledger])
  :job      | 3 => Panel("signs a pink slip", :hold, :cross, holds: :pink_slip, thinks: [:partner, :carton])
  :flowers  | 1 => Panel("smuggles in a bouquet", :run, :shifty, holds: :bouquet)
  :flowers  | 2 => Panel("dreams of someone", :ponder, :fond, beside: :bouquet, thinks: [:partner, :heart])
  :flowers  | 3 => Panel("leaves the card unsigned", :hold, :shifty, holds: :letter, beside: :bouquet)
  :cat      | 1 => Panel("hears a noise in a carton", :ponder, :shifty, beside: :carton, thinks: [:question])
  :cat      | 2 => Panel("finds a cat in it", :clutch, :shocked, beside: :cat, thinks: [:surprise])
  :cat      | 3 => Panel("strokes the stowaway", :reach, :fond, beside: :cat, thinks: [:heart, :question])
  :ring     | 1 => Panel("hears a clink in a cup", :hold, :shifty, holds: :cup, thinks: [:question])
  :ring     | 2 => Panel("fishes out a ring", :hold, :shocked, holds: :ring, beside: :cup)
  :ring     | 3 => Panel("can't tell whose it is", :shrug, :calm, beside: :ring, thinks: [:question])
  :birthday | 1 => Panel("tiptoes in with a box", :run, :shifty, holds: :carton)
  :birthday | 2 => Panel("ices a cake", :reach, :calm, beside: :cake)
  :birthday | 3 => Panel("plans a surprise", :cheer, :happy, beside: :cake, thinks: [:partner, :balloon])
  :duet     | 1 => Panel("checks that nobody's listening", :ponder, :shifty, beside: :trumpet)
  :duet     | 2 => Panel("plays the trumpet", :hold, :fond, holds: :trumpet, thinks: [:music, :music])
  :duet     | 3 => Panel("bows to an empty room", :slump, :sad, beside: :trumpet, thinks: [:guitar, :question])
  :fern     | 1 => Panel("rescues a dying fern", :hold, :calm, holds: :wilted_fern, beside: :bin)
  :fern     | 2 => Panel("waters it and hums", :reach, :fond, holds: :watering_can, beside: :wilted_fern, thinks: [:music])
  :fern     | 3 => Panel("brings it back to life", :cheer, :happy, beside: :fern, thinks: [:star])
  :chess    | 1 => Panel("moves a pawn", :reach, :calm, beside: :pawn)
  :chess    | 2 => Panel("runs round to play the other side", :run, :shifty, beside: :pawn)
  :chess    | 3 => Panel("wins, and so loses", :slump, :sad, beside: :pawn, thinks: [:star, :rain])
}

// Only a long plot has an answer, and the last of those is the flowers.
pub table answer_panel(plot: Plot, beat: Beat) -> Panel {
  :friends | 1 => Panel("sets out two cups", :reach, :fond, beside: :cups)
  :friends | 2 => Panel("watches the clock", :ponder, :shifty, beside: :cups, thinks: [:clock])
  :friends | 3 => Panel("is too proud to go and ask", :slump, :sad, beside: :cups, thinks: [:partner, :photo])
  :job     | 1 => Panel("digs through old cartons", :search, :cross, holds: :magnifier, beside: :carton)
  :job     | 2 => Panel("finds the red ledger", :cheer, :happy, holds: :ledger, beside: :carton)
  :job     | 3 => Panel("daren't face the boss", :clutch, :sad, beside: :ledger, thinks: [:partner, :pink_slip])
  _        | 1 => Panel("has bought two tickets", :hold, :fond, holds: :tickets, beside: :bouquet)
  _        | 2 => Panel("practices asking", :reach, :happy, holds: :tickets, thinks: [:partner, :heart])
  _        | 3 => Panel("loses all nerve", :clutch, :sad, beside: :tickets, thinks: [:partner, :question])
}

pub table worry_panel(plot: Plot, beat: Beat) -> Panel {
  :friends  | 1 => Panel("glares at half of a torn photo", :hold, :cross, holds: :photo)
  :friends  | 2 => Panel("waits for a call", :ponder, :sad, beside: :phone, thinks: [:partner, :question])
  :friends  | 3 => Panel("gives up on a friend", :slump, :sad, beside: :photo, thinks: [:partner, :heartbreak])
  :job      | 1 => Panel("can't tell why the boss is angry", :ponder, :sad, thinks: [:partner, :rain])
  :job      | 2 => Panel("fears a pink slip", :clutch, :shocked, thinks: [:pink_slip, :question])
  :job      | 3 => Panel("starts to pack", :slump, :sad, beside: :carton, thinks: [:pink_slip, :door])
  :flowers  | 1 => Panel("gets another bouquet", :clutch, :shocked, beside: :bouquet)
  :flowers  | 2 => Panel("looks for a name on it", :reach, :shifty, holds: :magnifier, beside: :bouquet)
  :flowers  | 3 => Panel("wonders who sends them", :hold, :sad, holds: :bouquet, thinks: [:heart, :question])
  :cat      | 1 => Panel("rattles a food bowl", :hold, :sad, holds: :bowl)
  :cat      | 2 => Panel("looks for a cat", :search, :shocked, thinks: [:cat, :question])
  :cat      | 3 => Panel("weeps for the cat", :slump, :sad, beside: :bowl, thinks: [:cat, :heartbreak])
  :ring     | 1 => Panel("stares at a bare finger", :hold, :shocked, thinks: [:surprise])
  :ring     | 2 => Panel("combs the carpet for a ring", :search, :sad, holds: :magnifier, thinks: [:ring, :question])
  :ring     | 3 => Panel("dreads calling home", :clutch, :sad, beside: :phone, thinks: [:ring, :heartbreak])
  :birthday | 1 => Panel("waits with one balloon", :hold, :shifty, holds: :balloon)
  :birthday | 2 => Panel("hopes for a cake", :ponder, :sad, beside: :balloon, thinks: [:cake, :question])
  :birthday | 3 => Panel("is sure they all forgot", :slump, :sad, beside: :balloon, thinks: [:cake, :rain])
  :duet     | 1 => Panel("strums half of a duet", :hold, :sad, holds: :guitar, thinks: [:music])
  :duet     | 2 => Panel("hears the trumpeter has quit", :hold, :shocked, holds: :phone, thinks: [:trumpet, :door])
  :duet     | 3 => Panel("needs a trumpet by Friday", :clutch, :sad, beside: :guitar, thinks: [:trumpet, :question])
  :fern     | 1 => Panel("frets over a drooping fern", :clutch, :shocked, beside: :wilted_fern)
  :fern     | 2 => Panel("tries giving it coffee", :reach, :shifty, holds: :cup, beside: :wilted_fern)
  :fern     | 3 => Panel("remembers it green", :slump, :sad, beside: :wilted_fern, thinks: [:fern, :heartbreak])
  :chess    | 1 => Panel("is new, and eats alone", :hold, :sad, holds: :sandwich, beside: :carton)
  :chess    | 2 => Panel("unpacks an old pawn", :hold, :fond, holds: :pawn, beside: :carton)
  :chess    | 3 => Panel("has nobody to play", :slump, :sad, beside: :carton, thinks: [:pawn, :question])
}

// The bystanders' strips. They carry no news, and cost as many minutes to read as those that do.
import ../rules/drama { Pastime }
import ./panel { Beat, Panel }

pub table pastime_panel(pastime: Pastime, beat: Beat) -> Panel {
  :nap      | 1 => Panel("studies a chart", :ponder, :calm, beside: :chart)
  :nap      | 2 => Panel("nods off", :slump, :asleep, beside: :chart, thinks: [:snore])
  :nap      | 3 => Panel("dreams of the chart", :slump, :asleep, beside: :chart, thinks: [:snore, :chart])
  :planes   | 1 => Panel("frowns at a memo", :hold, :cross, holds: :letter)
  :planes   | 2 => Panel("folds it into a plane", :hold, :shifty, holds: :plane)
  :planes   | 3 => Panel("lands it in the bin", :cheer, :happy, beside: :bin, thinks: [:plane, :star])
  :lunch    | 1 => Panel("eyes the clock", :ponder, :shifty, beside: :sandwich, thinks: [:clock])
  :lunch    | 2 => Panel("eats lunch very early", :hold, :fond, holds: :sandwich)
  :lunch    | 3 => Panel("has nothing left for noon", :slump, :sad, thinks: [:clock, :sandwich])
  :chart    | 1 => Panel("is aghast at the figures", :clutch, :shocked, beside: :chart)
  :chart    | 2 => Panel("carries them off", :run, :shifty, holds: :chart, beside: :bin)
  :chart    | 3 => Panel("has solved the problem", :stand, :fond, beside: :bin, thinks: [:music])
  :weights  | 1 => Panel("squares up to a dumbbell", :stand, :cross, beside: :dumbbell)
  :weights  | 2 => Panel("lifts it once", :cheer, :shocked, holds: :dumbbell)
  :weights  | 3 => Panel("has earned a sandwich", :hold, :happy, holds: :sandwich, beside: :dumbbell)
  :cards    | 1 => Panel("builds a house of cards", :reach, :calm, beside: :cards)
  :cards    | 2 => Panel("feels a sneeze coming", :clutch, :shocked, beside: :cards, thinks: [:surprise])
  :cards    | 3 => Panel("picks up the cards", :search, :cross, thinks: [:cards])
  :knitting | 1 => Panel("hides something behind a chart", :hold, :shifty, holds: :chart)
  :knitting | 2 => Panel("gets on with some knitting", :hold, :fond, holds: :yarn, beside: :chart)
  :knitting | 3 => Panel("hears footsteps", :hold, :shocked, holds: :chart, beside: :yarn, thinks: [:door])
  :holiday  | 1 => Panel("stares into space", :ponder, :sad, beside: :phone)
  :holiday  | 2 => Panel("is on a far island", :shrug, :fond, beside: :phone, thinks: [:island])
  :holiday  | 3 => Panel("is called back", :hold, :cross, holds: :phone, thinks: [:island, :rain])
  :coffee   | 1 => Panel("can't wake up", :slump, :asleep, beside: :cup)
  :coffee   | 2 => Panel("drinks a strong coffee", :hold, :shocked, holds: :cup, thinks: [:surprise])
  :coffee   | 3 => Panel("runs laps of the desk", :run, :happy, thinks: [:cup, :cup])
  :goldfish | 1 => Panel("rehearses a talk", :hold, :calm, holds: :chart, beside: :fish)
  :goldfish | 2 => Panel("asks the goldfish for questions", :shrug, :calm, beside: :fish, thinks: [:question])
  :goldfish | 3 => Panel("takes its silence for awe", :cheer, :happy, beside: :fish, thinks: [:star])
  :on_hold  | 1 => Panel("is on hold", :hold, :cross, holds: :phone, thinks: [:clock])
  :on_hold  | 2 => Panel("comes to love the music", :hold, :fond, holds: :phone, thinks: [:music, :heart])
  :on_hold  | 3 => Panel("is sorry to be put through", :hold, :sad, holds: :phone, thinks: [:music, :heartbreak])
  :dance    | 1 => Panel("checks that the door is shut", :stand, :shifty, thinks: [:door])
  :dance    | 2 => Panel("dances wildly", :cheer, :fond, thinks: [:music, :music])
  :dance    | 3 => Panel("remembers the window", :clutch, :shocked, thinks: [:surprise])
}

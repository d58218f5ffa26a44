// Turns a scene into its panels. The strips here are shared by every plot.
import ../rules/drama { Plot, Scene }
import ./panel { Beat, Panel, Prop }
import ./pastimes { pastime_panel }
import ./plots { answer_panel, emblem, secret_emblem_name, secret_panel, worry_panel }

pub fn panel_of(scene: Scene, beat: Beat) -> Panel {
  match scene {
    :reveal(:secret(plot)) => secret_panel(plot, beat)
    :reveal(:answer(plot)) => answer_panel(plot, beat)
    :worry(plot) => worry_panel(plot, beat)
    :hint(news) => hint_panel(beat, emblem(news))
    :realization(news) => realization_panel(beat, emblem(news))
    :relief(plot) => relief_panel(beat, prize(plot))
    :reunion(plot) => reunion_panel(beat, prize(plot))
    :idle(pastime) => pastime_panel(pastime, beat)
  }
}

// A rumor is a single panel, which belongs to no strip.
pub fn rumor_panel(name: Str, plot: Plot) -> Panel {
  caption = "whispers about {name} and {secret_emblem_name(plot)}"
  Panel(caption, :whisper, :shifty, thinks: [:partner, emblem(:secret(plot))])
}

// Gives the thing that a plot's happy ending turns on.
fn prize(plot: Plot) -> Prop {
  emblem(if plot.is_long { :answer(plot) } else { :secret(plot) })
}

fn hint_panel(beat: Beat, prop: Prop) -> Panel {
  match beat {
    1 => Panel("has something else in mind", :ponder, :shifty, beside: :diary, thinks: [prop])
    2 => Panel("checks a diary", :hold, :shifty, holds: :diary, thinks: [prop, :clock])
    else =>
      Panel("is saving it for another room", :stand, :shifty, beside: :diary, thinks: [prop, :door])
  }
}

fn realization_panel(beat: Beat, prop: Prop) -> Panel {
  match beat {
    1 => Panel("reads the soap", :ponder, :calm, thinks: [prop])
    2 => Panel("understands", :clutch, :shocked, thinks: [prop, :surprise])
    else => Panel("has a new plan", :cheer, :happy, thinks: [:partner, :star])
  }
}

fn relief_panel(beat: Beat, prop: Prop) -> Panel {
  match beat {
    1 => Panel("hums", :hold, :fond, holds: :cup, thinks: [:music])
    2 => Panel("can't stop smiling", :ponder, :fond, beside: :cup, thinks: [:partner, prop])
    else => Panel("waves to you", :wave, :happy, beside: :cup, thinks: [:heart])
  }
}

fn reunion_panel(beat: Beat, prop: Prop) -> Panel {
  match beat {
    1 => Panel("meet at last", :wave, :happy, beside: prop)
    2 => Panel("talk and talk", :shrug, :fond, beside: prop)
    else => Panel("celebrate", :cheer, :happy, beside: prop)
  }
}

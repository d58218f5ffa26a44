import ../rules/drama { News, Pastime }

fn props_in(scene: Scene) -> List<Prop> {
  var props = List<Prop>()
  for beat in 1..=3 {
    panel = panel_of(scene, beat)
    props += panel.thinks + [panel.holds, panel.beside].filter_map(prop => prop)
  }

  props
}

test "a secret's emblem shows in its own strip, and in the worry of its reader alone" {
  plot = each(Plot.all)
  sign = emblem(:secret(plot))
  expect props_in(:reveal(:secret(plot))).has(sign)
  expect Plot.all.filter(other => props_in(:worry(other)).has(sign)) == [plot]
}

test "an answer shows its emblem, and the face of whoever should hear it" {
  news = News.answer(each(Plot.all.filter(plot => plot.is_long)))
  expect props_in(:reveal(news)).has(emblem(news)) and props_in(:reveal(news)).has(:partner)
}

test "a bystander has no partner to think of, and shows no story's emblem" {
  props = props_in(:idle(each(Pastime.all)))
  expect not props.has(:partner)
  expect not Plot.all.flat_map(plot => plot.news()).any(news => props.has(emblem(news)))
}

test "a strip's panels all differ, and each thought fits its bubble" (scene: Scene) {
  panels = [panel_of(scene, 1), panel_of(scene, 2), panel_of(scene, 3)]
  expect Set.of(panels.map(panel => Panel { ..panel, caption: "" })).size == 3
  expect panels.all(panel => panel.thinks.size <= 2)
}

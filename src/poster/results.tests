import ../advice { Goal }
import ../grid { meters, per_minute }
import ../palette { Medium }
import ../samples { square, still }
import ../shape
import ./svg { crowded, draw, is_hue_of, poster_with }
import ./viewer

test "each crouch has a card of its own on the page, with its own numbers" {
  (_, crouches, seen) = draw(shape.parse(square), crowded)
  title = seen.text("The gentlest successful crouch in each tongue:")
  badges = seen.all("circle").filter(circle => circle.y() > title.y())
  expect badges.size == crouches.size
  expect crouches[0].column == 149 and crouches[crouches.size - 1].column == 0
  for i, crouch in crouches {
    card = viewer.Area { left: badges[i].x(), top: badges[i].y(), width: 200.0, height: 50.0 }
    tongue = crouch.growth.tongue
    note = if crouch.column is 0 | 149 { ", at the map's side" } else { "" }
    expect seen.all("text").filter(text => card.has(text.x(), text.y())).map(text => text.words)
      == [
        "{tongue}",
        "{meters(crouch.depth)} m deep",
        "{per_minute(crouch.tempo)} crouches a minute",
        "{tongue} {if tongue == 1 { "pass" } else { "passes" }} per crouch{note}",
      ]
    expect is_hue_of(crouch, badges[i].attribute("fill"))
    expect seen.page.has(card.left + card.width, card.top + card.height)
  }
}

test "a poster says that nothing grows just when that's so" {
  (text, grows) = each((square, true), (still, false))
  (_, _, seen) = draw(shape.parse(text), crowded)
  expect seen.all("text").any(each => each.words == "No pixel of this map clearly grows.") != grows
}

test "a poster says when its times hold just if it advises a crouch, clear of all else" (
  is_advised: List<Bool>,
  goal: Goal?,
) {
  seen = poster_with(is_advised, goal, each(Medium.all))
  if goal is none or not is_advised.has(true) {
    expect seen.all("text").all(text => not text.words.contains("in step"))
    return
  }

  line = seen.text(
    "The times hold once the swing is in step with the crouching. "
      + "A start that's out of step can take much longer."
  )
  expect viewer.contrast(line.fill, seen.page_color()) > 7.0

  // Its letters reach less than their size above the baseline, and are half that wide on average.
  size = line.number("font-size")
  expect size >= 14.0 and line.x() == seen.frame.left
  expect seen.page.has(line.x() + 0.6 * size * F64(line.words.size), line.y() + size)
  for circle in seen.all("circle") { expect circle.y() + circle.number("r") < line.y() - size }
  expect seen.all("text").count(text => text.y() + 8.0 > line.y() - size) == 1
}

// A raid as plain text, with its frames side by side, for playing from a terminal.
import ./frames { Frame }
import ./game { Outcome }
import ./raid_view { RaidView }
import ./room

const frames_per_strip = 4
const frame_width = 20

const legend = """
  m mouse   M with the cheese   X caught   H hole   C cheese   * crumb
  ^ > v < cat   @ cat eating   | - its sight   # crate   n stool
  """

table ending(outcome: Outcome?) -> Str {
  none           => "is watching from the hole"
  some(:escaped) => "got away with the cheese"
  some(:spotted) => "was spotted"
  some(:pounced) => "was pounced on"
  some(:gave_up) => "gave up"
}

pub fn draw(raid: RaidView) -> Text {
  summary = raid.summary.value
  var page = "In {summary.owner}'s pantry, {summary.raider}'s mouse {ending(summary.outcome)}.\n\n"
  for strip in (raid.replay else raid.watched).chunks(frames_per_strip) {
    page.add(line(strip, frame => caption(raid, frame.turn)))
    for y in 0..room.side {
      page.add(
        line(strip, frame => frame.picture[y].char_list().map(symbol => "{symbol}").join(" "))
      )
    }

    page.add("\n")
  }

  "{page}{legend}\n"
}

fn caption(raid: RaidView, turn: Int) -> Text {
  if turn == 0 { return "start" }
  if raid.plan is some(plan) { "turn {turn}: {plan[turn - 1]}" } else { "turn {turn}" }
}

fn line(strip: [Frame], part: fn(Frame) -> Text) -> Text {
  "{strip.map(frame => part(frame).pad_end(frame_width)).join("").trim_end()}\n"
}

// Saved raids are replayed by today's game, so it mustn't change, even along with its model.
// game_record.txt has raids as the first release played them. If one goes differently, so would
// players' old raids, and a pantry that's open might lose its safe route. Don't record them again
// to get past that: save which rules each layout opened under, and keep playing it by those.
import codec
import sha256
import ./game { Replay }
import ./layout { Patrol }
import ./room { Square }
import ./samples

const record: [u8] = embed "game_record.txt"

fn read_patrol(text: Str) -> Patrol {
  words = text.words().list()
  (x, y) = (words[0].to_int() else panic("no x"), words[1].to_int() else panic("no y"))
  samples.patrol(x, y, words[2..].join(" "))
}

fn place(at: Square) -> Text { "{at.x},{at.y}" }

// The outcome, its turn, and a digest of all that could be seen on the way.
fn describe(replay: Replay) -> Text {
  turns = replay.scenes.map(scene => {
    cats = scene.cats.map(cat => "{place(cat.pose.at)} {cat.pose.facing} {cat.is_eating()}")
    crumbs = scene.crumbs.map(crumb => place(crumb))
    "{place(scene.mouse)} {scene.has_cheese}; {cats.join(" ")}; {crumbs.join(" ")}"
  })

  digest = codec.hex(sha256.sha256(turns.join("\n")))
  "{replay.outcome} {turns.size - 1} {digest[..12]}"
}

test "recorded raids still go as they did" {
  lines =
    record.utf8_lossy().lines().map(line => "{line}").filter(line => not line.starts_with("//"))
  expect lines.size == 78
  for line in lines {
    [map, patrols, plan, ending] = line.split('|').list() else panic("a raid has four parts")
    layout = samples.pantry(map, patrols.split(',').map(patrol => read_patrol(patrol)))
    expect (line, describe(game.play(layout, samples.plan(plan)))) == (line, ending.trim())
  }
}

// Short ways for a scene to read what the server shows.
import json
import time
import server/scenarios { Reply, TestClient }
import /src/layout { Draft }

pub fn refusal_of(reply: Reply) -> Text { "{reply.status()} {reply.text_at("error")}" }

pub fn sentence_of(reply: Reply) -> Text { "{refusal_of(reply)} {reply.text_at("message")}" }

pub fn moment_at(reply: Reply, path: Str) -> Moment {
  time.parse(reply.text_at(path)) else panic("that isn't a time")
}

// Each value that the field has, anywhere in some JSON.
pub fn values_of(field: Str, body: Str) -> List<Text> {
  pieces = body.split_text("\"{field}\":").list()
  pieces[1..].map(rest => "{field}={rest.cut(',').0.cut('}').0}")
}

// What a raid paid its raider, and its owner.
pub fn points_of(raid: Reply) -> (Int, Int) {
  (raid.int_at("points.to_raider"), raid.int_at("points.to_owner"))
}

// Says how and when a raid ended, and what it paid its raider and its owner.
pub fn report_of(raid: Reply) -> Text {
  turn = raid.int_at("replay.{raid.int_at("replay.size") - 1}.turn")
  (to_raider, to_owner) = points_of(raid)
  "{raid.text_at("outcome")} on {turn} pays {to_raider} and {to_owner}"
}

// An owner's view of their pantry, as its revision, its open layout and any that's queued.
pub fn layouts_in(pantry: Reply) -> (Int, Draft, Draft?) {
  expect pantry.status() == 200
  open = json.decode<Draft>(pantry.body)
  next = if pantry.contains("next_layout") {
    json.decode<Draft>(pantry.json_at("next_layout"))
  } else {
    none
  }

  (pantry.int_at("revision"), open, next)
}

// Every item of a list, fetched one to a page.
pub fn all_items(player: TestClient, path: Str, fields: [Str]) -> List<Text> {
  var items = List<Text>(), from = ""
  loop {
    page = player.get("{path}?limit=1&from={from}")
    if page.int_at("items.size") > 0 {
      items.push(fields.map(field => page.text_at("items.0.{field}")).join(" "))
    }

    if page.json_at("next") == "null" { return items }
    from = page.text_at("next")
  }
}

pub fn standings(player: TestClient, season: Str) -> List<Text> {
  page = player.get("/seasons/{season}/standings")
  List.filled_by(page.int_at("items.size"), i => {
    "{page.int_at("items.{i}.rank")} {page.text_at("items.{i}.owner")} {page.int_at("items.{i}.points")}"
  })
}

// Each of a player's targets, as its owner, revision and points left, and any raid that's waiting.
pub fn targets_of(player: TestClient, season: Str) -> List<Text> {
  page = player.get("/seasons/{season}/targets")
  List.filled_by(page.int_at("items.size"), i => {
    fields = ["owner", "revision", "points_left", "raid"]
    shown = if page.json_at("items.{i}").contains(`"raid"`) { 4 } else { 3 }
    fields[..shown].map(field => page.text_at("items.{i}.{field}")).join(" ")
  })
}

pub fn page_of(member: TestClient, season: Str, from: Str = "", limit: Int = 2) -> Reply {
  member.get("/seasons/{season}/standings?limit={limit}&from={from}")
}

pub fn owners_in(page: Reply) -> List<Text> {
  List.filled_by(page.int_at("items.size"), i => page.text_at("items.{i}.owner"))
}

// A page's owners, and then its `changed` if it has one.
pub fn summarize(page: Reply) -> List<Text> { owners_in(page) + values_of("changed", page.body) }

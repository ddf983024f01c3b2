// The rules about layouts, and about which of them a pantry has.
part of state

inline fn keep_layout_rules(before: State, after: State, edit tx: Tx) {
  open_layouts_are_fixed = tx.keeps_rule(
    "a layout never changes once it has opened",
    only_queued_layouts_change(before, after, tx),
  )
  proved require open_layouts_are_fixed

  routes_are_safe =
    tx.keeps_rule("a layout opens only with a safe route", new_layouts_are_safe(before, after))
  proved require routes_are_safe

  owners_furnish = tx.keeps_rule(
    "only its owner furnishes a pantry, in season and within budget",
    new_layouts_are_allowed(before, after, tx),
  )
  proved require owners_furnish

  pantries_have_layouts = tx.keeps_rule(
    "a pantry has a layout that its owner opened in season",
    pantries_have_opened_layouts(before, after, tx),
  )
  proved require pantries_have_layouts
}

fn only_queued_layouts_change(before: State, after: State, tx: Tx) -> Bool {
  after.revisions.all_changes(before.revisions, (key, was, _) => {
    was is none or is_queued(before, key, tx.now)
  })
}

// Whether this revision is waiting for a round that neither the clock nor its pantry has reached.
fn is_queued(state: State, key: RevisionKey, now: Moment) -> Bool {
  (id, owner, number) = key
  state.seasons.get(id)?.league is some(league)
    and state.pantries.get((id, owner)) is some(pantry)
    and pantry.has_queued
    and number == pantry.revision + 1
    and league.round_at(now) <= pantry.round()
}

fn new_layouts_are_safe(before: State, after: State) -> Bool {
  after.revisions.all_changes(before.revisions, (_, _, new) => {
    opened = new else return true
    game.play(opened.layout, opened.safe_route).outcome is :escaped
  })
}

fn new_layouts_are_allowed(before: State, after: State, tx: Tx) -> Bool {
  after.revisions.all_changes(before.revisions, ((id, owner, _), _, new) => {
    owner == tx.user_id
      and after.seasons.get(id) is some(season)
      and tx.now < season.ends
      and (new?.layout.room.cost() else 0) <= season.furniture_budget
  })
}

// A pantry's layouts only change in season. Either the queued one opens, which whoever comes first
// in a round records, or else the owner picks ones that they've saved.
fn pantries_have_opened_layouts(before: State, after: State, tx: Tx) -> Bool {
  after.pantries.all_changes(before.pantries, ((id, owner), old_pantry, new) => {
    pantry = new else return false
    if old_pantry is some(was) and has_same_layouts(was, pantry) { return true }

    season = after.seasons.get(id) else return false
    is_queue_opening = old_pantry is some(was) and opens_queued_layout(season, was, pantry)
    is_owners_choice = owner == tx.user_id and has_saved_layouts(after, (id, owner), season, pantry)
    tx.now < season.ends and (is_queue_opening or is_owners_choice)
  })
}

fn has_same_layouts(was: Pantry, pantry: Pantry) -> Bool {
  pantry.revision == was.revision and pantry.has_queued == was.has_queued
}

fn opens_queued_layout(season: Season, was: Pantry, pantry: Pantry) -> Bool {
  season.league is not none
    and was.has_queued
    and not pantry.has_queued
    and pantry.revision == was.revision + 1
}

// Only a league has a queue, so nothing reads `has_queued` in any other season.
fn has_saved_layouts(state: State, key: PantryKey, season: Season, pantry: Pantry) -> Bool {
  (id, owner) = key
  has_next = season.league is not none and pantry.has_queued
  state.revisions.has((id, owner, pantry.revision))
    and (not has_next or state.revisions.has((id, owner, pantry.revision + 1)))
}

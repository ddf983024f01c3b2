// The routes for raids. A raid begins when its raider watches a pantry, which fixes its layout.
import error
import json { Json }
import server/http { Request, Response, SignedIn }
import server/verbs { Verbs }
import ./access
import ./comic
import ./game { Plan }
import ./paging { Page, Wanted }
import ./raid_view { RaidView, Summary }
import ./saves
import ./score { Points }
import ./state { database, Played, Raid, State, waiting_key }

pub fn add_routes(edit router: http.Router<Text>) {
  router.write("POST /seasons/:id/raids", watch)
  router.write("POST /raids/:id/plan", play)
  router.read("GET /raids", list)
  router.read("GET /raids/:id", show)
  router.read("GET /raids/:id/comic", show_comic)
}

// `owner` is a player's name.
data NewRaid is Json { owner: Text }

// A raider who already has a raid waiting on this pantry gets that one again, unless it has lapsed.
fn watch(caller: SignedIn<Text>, request: Request, id: Str, new: NewRaid) -> Response {
  saves.write(request, caller, id, (state, tx) => {
    round = access.season_to_play(state, id, tx.user_id, tx.now).round_at(tx.now)

    // A name may look like an email address. It's never confirmed, and only picks out a player.
    owner = error.found(tx.members.any_by_name(new.owner)).id
    var pantry = error.found(state.pantries.get((id, owner)))
    if owner == tx.user_id {
      fail error.conflict("You can't raid your own pantry.", code: "own_pantry")
    }

    if not state.pantries.has((id, tx.user_id)) {
      fail error.conflict("Open a pantry of your own first.", code: "no_pantry")
    }

    key = waiting_key(id, owner, tx.user_id, round)
    if state.raids.find(it => it.waiting, key) is some((raid_id, waiting)) {
      return http.json_of(200, raid_view.in_full(state, raid_id, waiting))
    }

    if round is some(current) {
      pantry.reach(current)
      state.pantries.put((id, owner), pantry)
    }

    raid_id = tx.new_id()
    raid = Raid {
      season: id,
      owner,
      raider: tx.user_id,
      revision: pantry.revision_in(round),
      round,
    }

    state.raids.insert(raid_id, raid)
    http.json_of(201, raid_view.in_full(state, raid_id, raid))
  })
}

data Submission is Json { plan: Plan }

fn play(caller: SignedIn<Text>, request: Request, id: Str, submission: Submission) -> Response {
  // Reads have to know this write's season before it begins, and the path doesn't give it. A raid's
  // season never changes. All the checks are made inside the write, even that the raid exists.
  season = database.state().raids.get(id)?.season
  saves.write(request, caller, season, (state, tx) => {
    http.json_of(200, play_plan(edit state, tx.user_id, tx.now, id, submission.plan))
  })
}

// If the plan is refused, the raid goes on waiting for another.
pub fn play_plan(edit state: State, member: Str, now: Moment, id: Str, plan: Plan) -> RaidView {
  var raid = access.raid_to_play(state, member, id)
  if raid.played is not none {
    fail error.conflict("This raid has been played.", code: "already_played")
  }

  if access.running_season(state, raid.season, now).round_at(now) != raid.round {
    fail error.conflict("The raid's round has ended.", code: "round_over")
  }

  layout = state.revision(raid.revision_key()).layout
  game.check_plan(layout.room, layout.hole, plan)
  replay = game.play(layout, plan)
  paid = Points.of(state.paid_from(raid.purse_key())) else panic("a purse is never overpaid")
  award = score.award(replay.outcome, replay.last_turn(), paid)
  raid.played = Played { plan, outcome: replay.outcome, award }
  state.save_played(id, raid)
  pay_out(edit state, raid)
  raid_view.in_full(state, id, raid)
}

fn pay_out(edit state: State, raid: Raid) {
  award = raid.award()
  has_raider = state.pantries.update((raid.season, raid.raider), pantry => {
    pantry.raid_points += award.to_raider
  })

  has_owner = state.pantries.update((raid.season, raid.owner), pantry => {
    pantry.guard_points += award.to_owner
  })

  if not (has_raider and has_owner) { panic("both sides of a raid have a pantry") }
}

// The raids that the caller is on either side of, with the newest first.
fn list(caller: SignedIn<Text>, request: Request, wanted: Wanted) -> Page<Summary> {
  saves.wait_for(:raids_of(caller.id))
  database.read(request, state => {
    raids = state.raids.all_with_key(it => it.side, caller.id).reversed()
    page = raids.page(wanted.from, wanted.limit, (id, raid) => raid_view.summary(state, id, raid))
    Page { items: page.items, next: page.next }
  })
}

// An unplayed raid looks lapsed once its round or its season has ended, so it waits for any plan
// that came in time.
fn show(caller: SignedIn<Text>, id: Str) -> RaidView {
  raid = access.raid_to_see(database.state(), caller.id, id)
  if raid.played is none { saves.wait_for(:season(raid.season)) }
  view(database.state(), caller.id, id)
}

pub fn view(state: State, member: Str, id: Str) -> RaidView {
  claim succeeds
    == (state.raids.row(id) is some(saved) and (member == saved.raider or member == saved.owner))

  // It's the same for both sides.
  claim if succeeds and state.raids.row(id) is some(saved) {
    identical(result, raid_view.in_full(state, id, saved))
  }

  raid_view.in_full(state, id, access.raid_to_see(state, member, id))
}

fn show_comic(caller: SignedIn<Text>, id: Str) -> Response {
  http.text(200, comic.draw(show(caller, id)))
}

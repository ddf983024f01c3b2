# Cats in the Pantry

This is an HTTP service for a stealth game, whose opponents needn't be there at the same time. You furnish
a small pantry and give its cats looping patrols. Then you watch somebody else's from the mousehole, and
send in a whole plan for stealing their cheese. The service plays it, and you both get the replay.

This page shows how to [run it](#run-it) and play [a first raid](#a-first-raid). It then gives
[the rules of the game](#the-game) and [the routes](#routes), and says
[what's proved and what's only tested](#whats-proved-and-whats-only-tested). NOTES.md has the finer
points, and AGENTS.md shows a programmer around the code.

## Run it

Build the server and start it:

    stet build
    tmp/main

It listens on 127.0.0.1:8080 and saves to data/. Set HOST, PORT and DATA to change those, and HOSTS
to the names that it's reached by.

**Anyone who can reach it may sign up, host and play,** so take care who can:
- A player can use second accounts to feed themselves points, though in a league only those that its
  host has named.
- Players' names can look alike. For example, `аnn` with a Cyrillic а can sign up beside `ann`.
- One account can host 1,000 seasons, and so bury the others in the list. Nobody can remove them.
- Many accounts can fill the server's memory, and nothing limits how many there are. One at its quota of
  raids takes about 85 MB. The replies that are kept for a day for its idempotency keys come on top of
  that, and took 79 MB for 5,000 plans of 40 turns.

## A first raid

With the server running on a new data folder, paste these commands into another terminal. They need curl
7.82 or later. Ann hosts a season, and she and Bo each open a pantry:

    api=127.0.0.1:8080
    field() { sed -E "s/.*\"$1\":\"([^\"]*)\".*/\1/"; }
    join() { curl -s $api/join -d "name=$1&password=a+long+password" | field token; }
    ann="Authorization: Bearer $(join ann)"
    bo="Authorization: Bearer $(join bo)"

    season=$(curl -s $api/seasons -H "$ann" \
      --json '{"name": "Winter", "furniture_budget": 20, "length_hours": 168}' | field id)

    for player in "$ann" "$bo"; do
      curl -s -X PUT $api/seasons/$season/pantry -H "$player" --json '{
        "map": ["........",
                ".##.#.#.",
                "Hn....C.",
                ".##.#.#.",
                "........",
                "........",
                "........",
                "........"],
        "patrols": [
          {"start": {"x": 3, "y": 5},
           "beats": ["look_east", "look_east", "look_south", "look_north"]},
          {"start": {"x": 5, "y": 0},
           "beats": ["east", "east", "south", "north", "west", "west", "look_south", "look_south"]}
        ]}'
    done

Bo watches Ann's, and tries his luck:

    raid=$(curl -s $api/seasons/$season/raids -H "$bo" --json '{"owner": "ann"}' | field id)
    curl -s $api/raids/$raid/comic -H "$bo"

    curl -s $api/raids/$raid/plan -H "$bo" -o /dev/null --json '{"plan":
      ["east", "east", "east", "east", "east", "east", "west", "west", "west", "west", "west", "west"]}'
    curl -s $api/raids/$raid/comic -H "$ann"
    curl -s $api/seasons/$season/standings -H "$ann"

The first comic shows the six turns that he watched. The second is the replay, and begins "In ann's pantry,
bo's mouse was spotted." That happened on turn 7, so the standings give Ann 2 points. With 7 steps east
and 7 west, he would have got away with the cheese.

## A league

A league is a season for chosen players, in rounds. Going on from above, Ann hosts three rounds of an
hour each. She and Bo open their pantries, and she then sends another layout:

    cup=$(curl -s $api/seasons -H "$ann" --json '{"name": "Cup", "furniture_budget": 20,
      "length_hours": 3, "league": {"players": ["ann", "bo"], "rounds": 3}}' | field id)

    furnish() {
      curl -s -X PUT $api/seasons/$cup/pantry -H "$1" --json '{
        "map": ["'$2'", "........", "........", "........",
                "........", "........", "........", "........"],
        "patrols": [{"start": {"x": 1, "y": 5}, "beats": ["look_north", "look_east", "look_east"]}]}'
    }

    furnish "$ann" H.C.....
    furnish "$bo" H.C.....
    furnish "$ann" H...C...

That one waits as her `next_layout`, and opens by itself in round 2. Bo can see when this round ends,
and what he has left to raid in it. He raids as before:

    curl -s $api/seasons/$cup -H "$bo"
    curl -s $api/seasons/$cup/targets -H "$bo"
    curl -s $api/seasons/$cup/raids -H "$bo" --json '{"owner": "ann"}'

## More time

A host can add hours to a season or a league that's still running. Ann gives each another day:

    curl -s $api/seasons/$season/extend -H "$ann" --json '{"hours": 24}'
    curl -s $api/seasons/$cup/extend -H "$ann" --json '{"hours": 24}'

Everyone keeps their pantry and points, and a raid that's waiting can still be played. She may do it
again and again, by 1 to 87,600 hours. A refusal changes nothing, and they come in this order: 400 for
bad `hours`, 404, 409 `season_over`, 403 `not_host`, and 422 `too_long` if the new end would be more
than 87,600 hours from now.

A league keeps its number of rounds, and stays in the one that it's in. That round and the later ones
stretch, so that round k ends k/rounds of the way through the new length. A round that has ended keeps
its end. So if 3 hours are added to three rounds of an hour, they end after 2, 4 and 6 hours. If that's
done in the second round, they end after 1, 4 and 6.

## The game

**A pantry** is 8 squares by 8. x counts east and y counts south, from 0 at the top left. It has one
cheese (`C`), one mousehole by a wall (`H`), and as much furniture as the season's budget allows:

| Furniture | Cost | Cats | The mouse |
|-|-|-|-|
| `#` crate | 2 | can't pass it or see through it | can't pass it |
| `n` stool | 1 | can't pass it, or see through or under it | can hide under it |

The hole is like a stool. It hides the mouse, and a cat can't pass it or see the floor behind it.

**A patrol** is 1 to 12 beats that end where they start, and repeat. A beat is a step (`north`,
`east`, `south`, `west`), or a turn on the spot (`look_north` and so on). A pantry has 1 to 3 cats.
Each sees in a straight line, the way that it last stepped or looked, up to the furniture, the hole or
the wall.

**A pantry opens** only if the service finds a way to fetch the cheese back to the hole within 40
turns, without crumbs. Its owner is shown that route, and may revise the pantry at any time.

**A raider** needs an open pantry in the same season. They see the map and the first 6 turns, but not
the patrols. The raid starts again from turn 0, on the layout that they watched. A plan has up to 40
actions: `north`, `east`, `south`, `west`, `wait` and, up to 3 times, `crumb`. In each turn the mouse
and the cats move at once, and then the raid ends if the mouse is:

| Outcome | |
|-|-|
| `pounced` | on a cat's square. One that tries to swap squares with a cat is caught where it stood |
| `spotted` | in a cat's sight |
| `escaped` | back in the hole with the cheese |
| `gave_up` | at the end of its plan |

**A crumb** lands where the mouse stands. A cat that sees one leaves its patrol and walks up to it. It
then eats for 3 turns, seeing nothing, walks back, and carries on from the beat where it left off.

**Points.** Each raider plays for a purse of 3 points on each layout. A failed raid hands the owner 1
of them if it lasted 6 turns or fewer, and 2 if it lasted longer, since it then showed more than was
watched. What counts is the last turn of its replay, and not the length of its plan. If less is left
than is due, the owner gets what's left. A theft takes all that's left, however long it took. Each
revision puts 3 more at stake, even one back to an earlier layout.

**A league** has 2 to 32 players and 1 to 100 rounds, and the host needn't play. An unknown name, or a
member who's named twice, gets 422 `bad_players`. Other members can read the season and its standings,
but get 403 `not_in_league` if they try to play. Three things work differently:
- **Rounds** pass by the server's clock. Round k ends k/rounds of the way through the season, rounded
  down to a whole second from its start, unless it was over before time was added. That instant belongs
  to the next round. A raid that's unplayed by then lapses. It can still be read, but its plan gets 409
  `round_over`.
- **A pantry has one layout for each round.** A player's first opens at once. A later one is checked at
  once, and queued until the next round begins. Only its owner knows of it until then. A newer one
  replaces it, and sending the open layout cancels it. In the last round, a new one gets 409
  `last_round`.
- **A purse belongs to the round,** and not to the revision. So each raider plays for 3 points on each
  pantry in each round, whether or not it was revised. Unpaid points don't carry over.

## Routes

All but `/join`, `/login` and `GET /healthz` need `Authorization: Bearer TOKEN`. Bodies are JSON.

| Route | |
|-|-|
| `POST /join`, `POST /login` | `{name, password}` gives a `token`. `POST /logout` ends it |
| `POST /seasons` | Host one: `{name, furniture_budget, length_hours}`, and for a league `league: {players, rounds}` |
| `POST /seasons/:id/extend` | Add time to one that you host: `{hours}`. It gives the season |
| `GET /seasons`, `GET /seasons/:id` | Seasons, newest first. A league has `league: {players, rounds, round, round_ends}` |
| `GET /seasons/:id/standings` | Everyone with a pantry to raid, by points |
| `PUT /seasons/:id/pantry` | Open or revise yours: `{map, patrols}`. `GET` shows it. Both show a queued layout as `next_layout` |
| `GET /seasons/:id/targets` | A league's `round`, and as `items` the other players' pantries: `{owner, revision, points_left, raid}`. `raid` is yours there, if you can still play one |
| `POST /seasons/:id/raids` | Watch a pantry, which begins a raid: `{owner}` |
| `POST /raids/:id/plan` | Play it: `{plan}` |
| `GET /raids` | Your raids, and those on you, newest first. A league's show their `round` |
| `GET /raids/:id` | The frames that were `watched`, and once it's played, the `outcome` and `replay` |
| `GET /raids/:id/comic` | The same as a comic strip, in plain text |

A list other than the targets gives `items` and `next`. Pass `?from=NEXT` for the next page. A page has 50
items, unless you ask for 1 to 200 with `?limit=`.

A refusal gives an `error` code and a `message`:
- It's 400 for a body that's malformed or over a limit. That includes a fourth cat or crumb, a 13th beat,
  a 41st action and a cat that starts off the map.
- It's 422 for a layout or a plan that's against the game's other rules, such as a map with no cheese, a
  patrol that isn't a loop or a step into a wall.
- It's 409 for a request that comes at the wrong time.

### Paging through the standings
Pages are live, so a player who scores between two of them can be on both, or on neither. A later page
therefore has `"changed": true` if, since the first page of that reading, anyone's points in the season
have changed or a player has opened their first pantry there. Start again from the first page to get them
all. Otherwise the field is absent, and if no page has it, you've seen every player exactly once.

A `next` outlasts a restart. One from another list or season gets 400, and so does one from a release
that had no `changed`.

### A slow or failing disk
A write that comes just before a round's or a season's end counts, even if it's saved after it. Reads that
would show that ending wait for the save, so they're right from the first.

If the disk fails, a write may get 503 `unsure`. It may count or not, and a restart may be the first to
show which. So **once the round or the season that it was sent in has ended, these reads may get 503:**
- that season, and the list of seasons
- its unplayed raids and their comics, and its players' lists of raids
- if it's a league, its standings, targets and pantries.

That lasts until the service restarts or undoes the write, which it tries every second. Other reads go on
as usual, and a healthy disk refuses none.

## What's proved, and what's only tested

Find the subject below, and each row says how its rule is checked:
- **Proved** means that `stet prove --thorough` shows it for every layout, plan and sequence of requests,
  given [what the proofs take on trust](#what-the-proofs-take-on-trust).
- **Checked** means that the server tests it each time, and refuses to go on if it's false.
- **Tested** means that `stet test --thorough --scripts` tries it, but nothing proves it.

### Cats and mice
| How | Rule |
|-|-|
| Proved | Each patrol is a loop that keeps off the furniture and the hole. If the plan has no crumbs, each cat plays its beats in order, one a turn, and starts over at the end. |
| Proved | A cat moves at most one square a turn, and is never on furniture, in the hole or in a wall, even on its way to a crumb and back. |
| Proved | The mouse is only spotted by a cat that faces it, with neither furniture nor the hole between them or over the mouse. A cat only notices a crumb in the same way, or by standing on it. |
| Proved | The mouse follows its plan unless it meets a cat head on. It never swaps squares with a cat, steps onto a crate or moves more than one square a turn. Crumbs appear only where it drops them. |
| Proved | A raid ends on the first turn that the mouse is caught or home with the cheese, and its outcome says which. |
| Proved | A mouse that escapes went from the hole to the cheese and back within 40 turns. It was never on a cat's square, or in plain sight of one that wasn't eating. |
| Tested | A cat goes for a crumb, eats it and takes up its patrol again. This is compared with a separate model of the game. |
| Tested | Frames and comics show what happened. |

### Pantries
| How | Rule |
|-|-|
| Proved | Only its owner furnishes a pantry, within the budget and before the season's end. |
| Proved | A layout never changes once it has opened. |
| Checked | A layout is saved only with a route that escapes. The service plays each route that it finds. |
| Tested | A pantry with a safe route is never refused for lack of one. This is compared with the model of the game. |
| Tested | A map is read as it was written, and the other rules for a legal layout are enforced. |

### Raids
| How | Rule |
|-|-|
| Proved | Only its raider plays a raid, and only before the season's end. |
| Proved | A raid gets the layout that's open when it begins. It's played once, and its saved outcome is what its saved plan does there. |
| Checked | A replay is shown only if it ends with its raid's saved outcome. |
| Tested | A plan that isn't legal is refused. |

### Points and standings
| How | Rule |
|-|-|
| Proved | A purse pays out at most 3 points. |
| Proved | A theft pays the raider all that's left, and the owner nothing. Any other raid pays the raider nothing. It pays the owner 1 if it lasted 6 turns or fewer and 2 if it lasted longer, or what's left if that's less. |
| Proved | A player's points are the sum of what raids paid them, and what a raid has paid never changes. |
| Proved | If a purse has points left, a failed raid of over 6 turns pays the owner more than any later raid on that purse can pay the raider. But scouting is free once a purse is empty, and what's learned can be used by a second account, or in a later revision or round. |
| Tested | The standings show each player's points and rank, and a later page says if they've `changed`. |

### Seasons and added time
| How | Rule |
|-|-|
| Proved | A season's name, host, budget, players and number of rounds never change. |
| Proved | Only its host moves a season's end, only while it's running, and only later. |
| Proved | The code that adds time allows just the extensions that "More time" describes, and moves the end by exactly the hours that it's given. It changes no pantry, layout, raid or other season. |
| Proved | Added time leaves a league in the round that it's in, moves no round that has ended, and cuts none short. |
| Tested | The route passes that code the `hours` that were sent, and sends back the longer season. |
| Tested | A new season gets its maker as host, and the start, length and players that were asked for. |

### Leagues
| How | Rule |
|-|-|
| Proved | Only a league's players furnish, raid or score in it. |
| Proved | All raids on a league's pantry in one round face the same layout, even if the clock is set back. Each is played in the round that it began in, or never. |
| Proved | The code that works out rounds ends them on the seconds that are given above. A league's last round ends with its season. |
| Tested | The targets show what's left to raid, and the last layout to be queued opens with the next round. These and added time are compared with a separate model of a league. |

### Secrets
These proofs cover the code that works out a reply or a refusal. They don't cover the route that passes it
the caller and sends the reply, or how long that takes. The tests compare whole replies, from worlds that
differ only in a secret.

| How | Rule |
|-|-|
| Proved | By reading a raid, sending a plan or reading a pantry, a raider learns only a layout's map, where its cats start, and their beats for the 6 turns that were watched and any more that the raid lasted. A refused plan adds no turns. |
| Proved | Apart from its owner, nobody else learns anything of a layout in those three ways. |
| Proved | Only a raid's two sides can read it, and they both read the same thing. |
| Proved | Until the next round, queuing, replacing or canceling a layout changes nothing in anyone's targets, a saved raid or another player's pantry, nor the pantry's revision or points. |
| Tested | Every route keeps these secrets. That includes beginning a raid, the comic, the lists and the standings. |
| Tested | Others learn no more of a raid than its points. |
| Tested | Adding time, a late cancellation or a failing disk gives away no queued layout. |

### Requests, failures and old data
| How | Rule |
|-|-|
| Checked | Every change keeps within a member's quotas. |
| Tested | A valid request is accepted and saved as it was sent, and a bad one gets the right refusal. |
| Tested | Logging in and out, idempotency keys and the lists work as described. |
| Tested | Races, crashes and disk faults lose no raid, and score none twice. |
| Tested | A slow or failing disk takes back no ending and changes no round's revision, on any route that reads. |
| Tested | Data from older releases opens and reads as it did, and 78 recorded raids replay the same way. |

### What the proofs take on trust
- The store and signing in work as they should.
- The server's clock is right. Setting it back can reopen a season or a round.
- The proofs are about what today's program saves, and data from an older release may not follow today's
  rules. For example, every failed raid once paid 1, and the long ones keep that.

// How much one member may store. A request may break these, and then gets 409 with the message.
part of state

fn guard_quotas(after: State, edit tx: Tx) {
  tx.guard_rule(
    "a member hosts at most 1,000 seasons",
    after.seasons.count_by(it => it.host, tx.user_id) <= 1_000,
    message: "You have hosted too many seasons.",
  )

  tx.guard_rule(
    "a member opens at most 10,000 layouts",
    after.revisions.count_by(it => it.owner, tx.user_id) <= 10_000,
    message: "You have opened too many layouts.",
  )

  tx.guard_rule(
    "a member makes at most 100,000 raids",
    after.raids.count_by(it => it.raider, tx.user_id) <= 100_000,
    message: "You have made too many raids.",
  )
}

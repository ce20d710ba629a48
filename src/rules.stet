// The rules that every change has to follow, whichever mutation, job or sign-up made it. A change
// that breaks one saves nothing. Each `proved require` has `stet prove` show that none can.
part of state

pub State is saved_state.Stored {
  keeps_members = true
  keeps_jobs = true
  staff_role = Role.manager.rank()  // The lowest rank for an export that takes `Staff`.

  fn rules(before: State, after: State, edit tx: Tx) {
    // A new table won't compile until it's listed here, as a reminder to give it a rule.
    State {
      names,
      inviters,
      requests: _,
      comments: _,
      votes: _,
      history: _,
      post_counts: _,
      reminder_choices,
      reminded_at,
    } = after

    only_own_name = names.all_changes(before.names, (member_id, _, _) => member_id == tx.user_id)
    naming = tx.keeps_rule(
      "only a manager can set someone else's name",
      only_own_name or is_manager(tx.role),
    )
    proved require naming

    invites_as_self = inviters.all_changes(before.inviters, (_, _, inviter_id) => {
      is_manager(tx.role) and (inviter_id is none or inviter_id == tx.user_id)
    })

    inviting =
      tx.keeps_rule("only a manager is behind an invitation, in their own name", invites_as_self)
    proved require inviting

    only_own_choice =
      reminder_choices.all_changes(before.reminder_choices, (id, _, _) => id == tx.user_id)
    reminders = tx.keeps_rule("nobody turns another's reminders on or off", only_own_choice)
    proved require reminders

    // With a right clock, no saved date is after the present.
    is_spaced_out = reminded_at.all_changes(before.reminded_at, (_, last_time, new_time) => {
      new_time == tx.now
        and if last_time is some(last) {
          tx.now - last >= 24h * 30 or last - tx.now > 24h
        } else {
          true
        }
    })

    spacing = tx.keeps_rule("reminders are at least thirty days apart", is_spaced_out)
    proved require spacing

    // These are spelled out in request_rules.stet.
    authors =
      tx.keeps_rule("nobody posts a request in another's name", posts_as_self(before, after, tx))
    proved require authors

    titles =
      tx.keeps_rule("a title is one line that can be seen", has_legible_titles(before, after))
    proved require titles

    decisions = tx.keeps_rule(
      "only a manager decides on a request",
      is_manager(tx.role) or decides_nothing(before, after),
    )
    proved require decisions

    freeze = tx.keeps_rule(
      "a request's clock stops when it's planned, and stays there",
      keeps_clocks_stopped(before, after, tx),
    )
    proved require freeze

    deciders = tx.keeps_rule(
      "a decision is in its maker's name, and dated now",
      decides_as_self(before, after, tx),
    )
    proved require deciders

    shipping = tx.keeps_rule(
      "only a planned request is shipped, and it only goes back to planned",
      ships_in_order(before, after),
    )
    proved require shipping

    rewording = tx.keeps_rule(
      "only its author rewords a request, before anyone else acts on it",
      keeps_wording(before, after, tx),
    )
    proved require rewording

    deleting = tx.keeps_rule(
      "a request that others want isn't deleted unless it's declined or merged",
      keeps_requests(before, after, tx),
    )
    proved require deleting

    bylines = tx.keeps_rule(
      "a request keeps its author and the time that it was posted",
      keeps_bylines(before, after, tx),
    )
    proved require bylines

    revisions =
      tx.keeps_rule("each change to a request raises its revision", raises_revisions(before, after))
    proved require revisions

    comments =
      tx.keeps_rule("nobody puts words in another's mouth", comments_as_self(before, after, tx))
    proved require comments

    moderation = tx.keeps_rule(
      "only its author or a manager deletes a comment",
      keeps_comments(before, after, tx),
    )
    proved require moderation

    // These in posting_rules.stet.
    counting =
      tx.keeps_rule("each new request or comment is counted", counts_new_posts(before, after, tx))
    proved require counting

    own_counts = tx.keeps_rule(
      "a count only goes up, on its own day and by its owner's doing",
      only_raises_own_counts(before, after, tx),
    )
    proved require own_counts

    limits = tx.keeps_rule(
      "a customer posts at most 20 requests and 100 comments a day",
      is_manager(tx.role) or stays_within_limits(before, after),
    )
    proved require limits

    // These in merge_rules.stet.
    mergers = tx.keeps_rule(
      "only a manager merges, in their own name and dated now",
      merges_as_manager(before, after, tx),
    )
    proved require mergers

    pairs = tx.keeps_rule(
      "a merge is of two open requests, and leaves the rest of each as it was",
      merges_open_requests(before, after),
    )
    proved require pairs

    moves = tx.keeps_rule(
      "a merge gives each voter their fresher vote, and changes no other",
      moves_votes(before, after),
    )
    proved require moves

    merged = tx.keeps_rule(
      "a merged request only changes to lead to the last one kept",
      keeps_merged_requests(before, after),
    )
    proved require merged

    discussions = tx.keeps_rule(
      "nobody comments on a merged request",
      keeps_merged_discussions_closed(before, after),
    )
    proved require discussions

    sparing = tx.keeps_rule(
      "deleting a merged request changes no request that stays",
      spares_remaining_requests(before, after),
    )
    proved require sparing

    // And these in vote_rules.stet.
    own_votes = tx.keeps_rule(
      "nobody changes another's vote",
      votes_as_self(before, after, tx) or is_a_merge(before, after),
    )
    proved require own_votes

    dates = tx.keeps_rule(
      "a renewal is dated now",
      dates_renewals_now(before, after, tx) or is_a_merge(before, after),
    )
    proved require dates

    voters = tx.keeps_rule("a request remembers everyone who voted", keeps_voters(before, after))
    proved require voters

    closing = tx.keeps_rule(
      "votes only change while their request is open",
      votes_while_open(before, after),
    )
    proved require closing

    history =
      tx.keeps_rule("the history only records today's votes", keeps_history(before, after, tx))
    proved require history

    records =
      tx.keeps_rule("each change to a vote is in the history", records_votes(before, after, tx))
    proved require records

    order = tx.keeps_rule(
      "a vote's latest change is the last in its history",
      records_votes_last(before, after, tx),
    )
    proved require order

    rule_out_harms(before, after, tx)
  }

  // These are spelled out in links.stet.
  fn invariants(before: State, after: State, edit checks: saved_state.Checks) {
    is_backed = authors_have_votes(before, after)
    authors = checks.keeps_rule("a request has its author's vote", is_backed)
    proved require authors

    is_linked = rows_have_requests(before, after)
    links = checks.keeps_rule("votes, history and comments belong to a request", is_linked)
    proved require links

    is_cleared = leaves_nothing_behind(before, after)
    deleting = checks.keeps_rule("a deleted request leaves nothing behind", is_cleared)
    proved require deleting

    is_led = merges_lead_to_the_board(before, after)
    leading = checks.keeps_rule("a merged request leads to one that's on the board", is_led)
    proved require leading

    // This names the four results, since the proof for a start can't get them from `have_passed`.
    spec all_hold = checks.have_passed() and is_backed and is_linked and is_cleared and is_led
    proved require if before.is_valid() and all_hold { after.is_valid() }
  }
}

// The rules that every change has to follow, whichever mutation, job or sign-up made it. A change
// that breaks one saves nothing. The `proved require` after each rule has `stet prove` show that no
// change can.
part of state

pub State is saved_state.Stored {
  keeps_members = true
  keeps_jobs = true
  staff_role = Role.manager.rank()  // The lowest rank for an export that takes `Staff`.

  fn rules(before: State, after: State, edit tx: Tx) {
    // A new table won't compile until it's listed here, as a reminder to give it a rule.
    State {
      names: _,
      inviters: _,
      requests: _,
      comments: _,
      votes: _,
      history: _,
      post_counts: _,
      reminder_choices: _,
      reminded_at: _,
    } = after

    // Each of these has a file in rules/. The first rule that's broken is the one that's logged.
    check_accounts(before, after, edit tx)
    check_requests_and_comments(before, after, edit tx)
    check_posting(before, after, edit tx)
    check_merges(before, after, edit tx)
    check_votes(before, after, edit tx)

    // These are spelled out in rules/harms.stet, and never run. Keep the list here: the rules above
    // are only proved for each change while this function has a `proved require` of its own.
    if not tx.skips_proof {
      proof other_votes_make_no_difference(before, after)
      proved require keeps_frozen_scores(before, after, tx.now)
      proved require remembers_who_decided(before, after)
      proved require if before.is_valid() { keeps_what_others_backed(before, after, tx) }
      proved require keeps_what_others_discussed(before, after, tx)
      proved require keeps_what_managers_noted(before, after)
      proved require keeps_what_merged_votes_are_worth(before, after)
      proved require keeps_third_scores(before, after)
      proved require if before.is_valid() { keeps_moved_votes(before, after) }
    }
  }

  // These are spelled out in rules/links.stet. A new release also tests them on the rows it finds.
  fn invariants(before: State, after: State, edit checks: saved_state.Checks) {
    is_backed = authors_have_votes(before, after)
    requests_are_backed = checks.keeps_rule("a request has its author's vote", is_backed)
    proved require requests_are_backed

    is_linked = rows_have_requests(before, after)
    rows_are_linked =
      checks.keeps_rule("votes, history and comments belong to a request", is_linked)
    proved require rows_are_linked

    is_cleared = leaves_nothing_behind(before, after)
    nothing_is_left = checks.keeps_rule("a deleted request leaves nothing behind", is_cleared)
    proved require nothing_is_left

    is_led = merges_lead_to_the_board(before, after)
    merges_lead_on = checks.keeps_rule("a merged request leads to one that's on the board", is_led)
    proved require merges_lead_on

    // This names the four results, since the proof for a start can't get them from `have_passed`.
    spec all_hold = checks.have_passed() and is_backed and is_linked and is_cleared and is_led
    proved require if before.is_valid() and all_hold { after.is_valid() }
  }
}

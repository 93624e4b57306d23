// The rules that every change has to follow, whichever mutation, job or sign-up makes it. If one is
// broken, nothing is saved. Those with a `proved require` are also proved for every mutation.
//
// A new rule goes in its subject's function, in rules/. Call `keeps_rule` there directly, since
// `stet review` doesn't stop for an edit to a rule that's passed through a helper.
part of state

pub State is saved_state.Stored {
  keeps_members = true
  keeps_jobs = true
  staff_role = Role.moderator.rank()  // The lowest rank for an export that takes `Staff`.

  fn rules(before: State, after: State, edit tx: saved_state.Tx) {
    // A new table won't compile until it's listed here, as a reminder to give it rules.
    State {
      names: _,
      topics: _,
      posts: _,
      cases: _,
      news_read: _,
      histories: _,
      swept: _,
      disabled: _,
    } = after

    // rules/accounts.stet
    name_rules(before, after, edit tx)
    disabling_rules(before, after, edit tx)

    // rules/posts.stet
    post_rules(before, after, edit tx)
    reply_rules(before, after, edit tx)
    edit_rules(before, after, edit tx)

    // rules/cases.stet
    case_rules(before, after, edit tx)
    flag_rules(before, after, edit tx)
    ruling_rules(before, after, edit tx)

    // rules/steps.stet
    step_rules(before, after, edit tx)
    suspension_rules(before, after, edit tx)
    sweep_rules(before, after, edit tx)

    if not tx.skips_proof {
      proved require if before.is_valid() { after.is_valid() }
    }
  }

  // A start also checks these, of any rows that another build saved.
  fn invariants(before: State, after: State, edit checks: saved_state.Checks) {
    in_place = after.cases.all_changes(before.cases, (key, _, new_case) => {
      new_case is some(case) and after.is_in_place(key, case)
    })

    checks.guard_rule("a post's cases are numbered in turn, and only the last is open", in_place)

    has_case = after.posts.all_changes(before.posts, (id, _, new_post) => {
      new_post is some(post) and after.has_repaired_case(id, post)
    })

    checks.guard_rule("a repair answers one of its post's cases", has_case)

    has_post = after.news_read.all_changes(before.news_read, (key, _, new_count) => {
      new_count is not none and after.posts.has(key.1)
    })

    checks.guard_rule("a count of read news has a post, and is never removed", has_post)

    // At a start, `before` is empty, and so the guards have looked at every row.
    proved require if before.cases.contents().size() == 0 and in_place and checks.have_passed() {
      after.has_valid_cases()
    }

    proved require if before.posts.contents().size() == 0 and has_case and checks.have_passed() {
      after.has_valid_repairs()
    }

    proved require if before.news_read.contents().size() == 0
        and has_post
        and checks.have_passed() {
      after.has_valid_news()
    }

    proved require if before.is_valid() and checks.have_passed() { after.is_valid() }
  }
}

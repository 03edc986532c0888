// The rules about accounts, their names, and whose name a tip or a report bears.
part of state

fn check_accounts(before: State, after: State, edit tx: saved_state.Tx) {
  kept_names =
    tx.keeps_rule("nobody posts or reports in someone else's name", signs_own(before, after, tx))
  proved require kept_names

  kept_labels =
    tx.keeps_rule("a new title, airline or name can be read", labels_are_legible(before, after))
  proved require kept_labels

  tx.guard_rule("only staff can set someone else's name", names_own(before, after, tx))

  named = newly_named(before, after, tx)
  added = named.filter(it => it.is_new_account)
  tx.guard_rule(
    "a new account has an inbox of its own",
    added.all(it => not inboxes.is_shared(tx.members, it.id)),
  )
  tx.guard_rule(
    "a new account's domain is plain ASCII",
    added.all(it => has_ascii_domain(tx, it.id)),
  )
  tx.guard_rule("a new name is nobody else's", named.all(it => is_own_name(after, it.name)))
}

fn signs_own(before: State, after: State, tx: saved_state.Tx) -> Bool {
  after.tips.all_new_values(before.tips, tip => tip.author_id, id => id == tx.user_id)
    and after.reports.all_new_values(
      before.reports,
      report => report.member_id,
      id => id == tx.user_id,
    )
}

fn labels_are_legible(before: State, after: State) -> Bool {
  after.names.all_new_values(before.names, name => name, name => labels.is_legible(name))
    and after.tips.all_new_values(
      before.tips,
      tip => tip.wording.title,
      it => labels.is_legible(it),
    )
    and after.tips.all_new_values(
      before.tips,
      tip => tip.wording.airline,
      airline => if airline is some(text) { labels.is_legible(text) } else { true },
    )
}

fn names_own(before: State, after: State, tx: saved_state.Tx) -> Bool {
  is_by_moderator(tx)
    or after.names.all_changes(before.names, (member_id, _, _) => member_id == tx.user_id)
}

// Every account gets its name in the change that adds it.
data Named { id: Text, name: Text, is_new_account: Bool }

// The accounts that this change adds or renames, apart from an admin whom the server's settings
// add.
fn newly_named(before: State, after: State, tx: saved_state.Tx) -> List<Named> {
  var named = List<Named>()
  _ = after.names.all_changes(before.names, (id, old_name, new_name) => {
    is_new_account = old_name is none

    // Someone who joins is a member, and an invitation is someone else's change. So only the
    // settings add an account in a change that it makes as an admin.
    is_from_settings = is_new_account and id == tx.user_id and tx.role >= Role.admin.rank()
    if new_name is some(name) and old_name != name and not is_from_settings {
      named.push(Named { id, name, is_new_account })
    }

    true
  })

  named
}

fn has_ascii_domain(tx: saved_state.Tx, member_id: Str) -> Bool {
  member = tx.members.get(member_id) else return true
  inboxes.has_ascii_domain(member.name)
}

fn is_own_name(current: State, name: Str) -> Bool {
  key = labels.name_key(name)
  key != labels.name_key(labels.admin_name) and current.names.count_by(it => it.name_key, key) <= 1
}

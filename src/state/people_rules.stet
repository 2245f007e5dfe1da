// Who may set a name, and whose an invitation is.
part of state

fn check_names(before: State, after: State, edit tx: saved_state.Tx) {
  only_own_name = after.names.all_changes(before.names, (id, _, _) => id == tx.user_id)
  kept_names =
    tx.keeps_rule("only an editor can set someone else's name", only_own_name or is_by_editor(tx))
  proved require kept_names

  // An editor names the people whom they invite, who haven't joined until they choose a password.
  spares_members = after.names.all_changes(before.names, (id, _, _) => {
    id == tx.user_id or tx.members.get(id)?.invited != false
  })

  // This is only guarded, since the prover can't tell that the library which keeps the accounts
  // refuses to invite or withdraw someone who has joined.
  tx.guard_rule("once someone has joined, only they can change their name", spares_members)
}

fn check_invitations(before: State, after: State, edit tx: saved_state.Tx) {
  // Otherwise they could put it in the name of someone who's staying.
  are_own = after.inviters.all_new_values(before.inviters, id => id, id => id == tx.user_id)
  kept_senders = tx.keeps_rule("an invitation is saved as its sender's", are_own)
  proved require kept_senders
}

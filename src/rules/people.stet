// The rules about people's names and their invitations.
part of state

fn name_rules(before: State, after: State, edit tx: saved_state.Tx) {
  only_own_name = after.names.all_changes(before.names, (id, _, _) => id == tx.user_id)
  tx.guard_rule("only a supervisor sets someone else's name", only_own_name or is_by_supervisor(tx))
}

fn invitation_rules(before: State, after: State, edit tx: saved_state.Tx) {
  senders_are_kept = after.senders.all_changes(before.senders, (id, _, sender_id) => {
    if sender_id is none { tx.members.get(id)?.invited != true } else { sender_id == tx.user_id }
  })

  tx.guard_rule("an invitation keeps its true sender until it ends", senders_are_kept)

  // A change to an account isn't among State's rows, so this has to look at every invitation.
  senders_are_staff = after.senders.all().values().all(id => {
    tx.members.get(id) is some(sender)
      and not sender.disabled
      and sender.role >= Role.supervisor.rank()
  })

  tx.guard_rule("an invitation's sender is neither disabled nor a clerk", senders_are_staff)
}

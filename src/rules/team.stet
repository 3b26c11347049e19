// Who may join the team.
part of state

fn team_rules(after: State, edit tx: Tx) {
  are_from_managers = after.inviters.all().values().all(id => {
    tx.members.get(id) is some(sender) and roles.is_manager(sender.role) and not sender.disabled
  })

  tx.guard_rule("an open invitation is from a manager who can sign in", are_from_managers)
}

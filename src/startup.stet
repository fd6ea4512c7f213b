// The work on the store's people that's done once, before the server takes any request.
import settings
import server/members
import server/rules
import ./state { batch_size, database, manager_role, unknown_sender }

// Nobody signs up, so a server with no manager would be of no use to anyone.
pub fn add_manager_from_settings() {
  members.add_admin_from_env("MANAGER_EMAIL", "MANAGER_PASSWORD", database, role: manager_role)
  if database.members().list(limit: 1).items.is_empty() {
    fail settings.invalid("MANAGER_EMAIL", "set it and MANAGER_PASSWORD to add the first manager")
  }
}

// Earlier versions kept an invitation's sender after it was accepted, and the first kept none.
pub fn update_old_invitations() {
  for batch in database.members().list().items.chunks(batch_size) {
    database.change(rules.no_caller(), (state, _) => {
      for member in batch {
        if not member.invited {
          state.invited_by.remove(member.id)
        } else if not state.invited_by.has(member.id) {
          state.invited_by.put(member.id, unknown_sender)
        }
      }
    })
  }
}

stet 55 sha384:26ddffcae810c9e652173bd82c143449b901fbec22662ef3d37be99e9c436ea6b13803723d2f2c6d0cbd96cded67af8a

// All that this program may access. If its code needs more, stet check says what to add.
limits src/main.stet
  may listen on ($HOST or 127.0.0.1):($PORT or 8080)
  may read $BACKUP_SENT
  may edit ($DATA or data)
  may connect to $SMTP
  nobody may use saved_state.Tx.skip_proof
  only src/staff may use password_reset.invite, members.as_staff, src/removal.stet
  only src/removal may use members.remove_account, members.allowed_by_app
  only src/startup may use members.add_admin_from_env
  only src/scanners may use server/api_keys
  nobody may use members.sign_up, members.sign_up_and_log_in, members.sign_up_by_name
  nobody may use members.add_account, members.set_role, members.set_password
  nobody may use members.as_self, members.change_name, password_reset.invite_by_hand
  nobody may use members.sign_up_with_identity, members.allow_guests

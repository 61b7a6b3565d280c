stet 55 sha384:26ddffcae810c9e652173bd82c143449b901fbec22662ef3d37be99e9c436ea6b13803723d2f2c6d0cbd96cded67af8a

// All that this program may access. If its code needs more, stet check says what to add.
limits src/main.stet
  may listen on ($HOST or 127.0.0.1):($PORT or 8080)
  may read $BACKUP_SENT
  // `including` lets an operator link a subfolder to another disk, which they name in MORE_DATA.
  may edit ($DATA or data) including $MORE_DATA
  // The store's rules are proved for every route.
  nobody may use saved_state.Tx.skip_proof
  // A ride's last judge is shown the others' marks, so that change has to be saved.
  nobody may use saved_state.Tx.dry_run, saved_state.Tx.rollback
  // Any function in state.stet could read the sealed marks. Before you list another here, prove in
  // src/blindness.stet that it gives nothing away.
  only src/state may use src/state.stet except src/state.State.own_mark, src/state.State.give_mark, src/state.State.check_judge, src/state.State.check_caller, src/state.State.rules, src/state.JudgeIndexes.add_keys

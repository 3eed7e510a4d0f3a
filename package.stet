stet 55 sha384:26ddffcae810c9e652173bd82c143449b901fbec22662ef3d37be99e9c436ea6b13803723d2f2c6d0cbd96cded67af8a

// All that this program may access. If its code needs more, stet check says what to add.
limits src/main.stet
  may listen on ($HOST or 127.0.0.1):($PORT or 8080)
  // The store's library looks in this folder, if it's set, for the receipt of a backup that Stet's
  // own tool has sent off the machine. README.md's steps for a backup don't use it.
  may read $BACKUP_SENT
  // `including` lets an operator link a subfolder to another disk, which they name in MORE_DATA.
  may edit ($DATA or data) including $MORE_DATA
  // Otherwise a route could excuse itself from the proofs of `State.rules`.
  nobody may use saved_state.Tx.skip_proof
  // Keys that are read outside a change may be out of date by the time that it runs. These modules
  // only read them, and the accounts, to tell who is calling, which the change checks again.
  only src/main, src/access, src/accounts may use saved_state.Database.members

// The day from which handed-back bins are shared by locked needs. Earlier builds went by limits.
// Bins aren't saved, so the days that had passed by then have to go on being shared in that way.
import time { Date }
import server/rules as callers
import ../share/handing_back { Basis }
import ../share/queensland
import ./state { database }

// This runs at every start, before any request is served, and only the first one saves anything.
pub fn record() {
  if database.state().changeover is not none { return }
  database.change(callers.no_caller(), (db, tx) => {
    if db.changeover is none { db.changeover = queensland.date(tx.now) }
  })
}

pub fn basis_on(date: Date, changeover: Date?) -> Basis {
  if changeover is some(first) and first <= date { :locked_need } else { :limit }
}

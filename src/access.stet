// Who may do what. Handlers find a tender only through these functions, and don't test the caller
// themselves.

import server/saved_state { Tx }

// Who is asking.
pub check Viewer { id: Text }

// Who a change is for, which a handler can't set.
pub fn writer_for(tx: Tx) -> Viewer { Viewer { id: tx.user_id } }

pub fn Viewer.member(self) -> Str { @id }

// Transfers that wait for their start dates.
import time { Date }
import server/db { Tx }
import ./access
import ./approvals
import ./lookups { Lookups }
import ./transfers { Transfer }

// Reads what `Transfer.is_scheduled` needs from the database, and returns its answer.
pub fn look_up_if_scheduled(edit tx: Tx, edit lookups: Lookups, transfer: Transfer) -> Bool {
  // Most transfers need no plan to tell.
  given = transfer.sign_offs.value
  if not transfer.awaits_start or given.source is none or given.destination is none { return false }
  transfer.is_scheduled(transfers.propose(edit tx, edit lookups, transfer))
}

// Gives the next transfer whose date has begun its one chance to complete. Returns false if there
// was none. No other change is saved between midnight and this call, so the terms are midnight's.
pub fn start_next(edit tx: Tx, edit lookups: Lookups, today: Date) -> Bool {
  // The worker moves on the agreed date, and on two sign-offs that were already stored.
  claim before transfers.complete(_, transfer, approval, day) {
    transfer.start_date == day and day <= today and approval.sign_offs == transfer.sign_offs.value
  }

  // And one that's approved does complete.
  claim if succeeds {
    after approvals.approve(_, _) returned some(_) { transfers.complete returned _ }
  }

  claim if succeeds { lookups.has_read_since(old lookups) }

  waiting = access.transfers_awaiting_start()
  transfer = tx.one<Transfer>("select * from {waiting} order by start_date, serial limit 1")
    else return false
  start = transfer.start_date else panic("a constraint gives each of these a start date")
  if start > today { return false }

  proposal = transfers.propose(edit tx, edit lookups, transfer)
  if approvals.approve(proposal, transfer.sign_offs.value) is some(approval) {
    transfers.complete(edit tx, transfer, approval, start)
  } else {
    transfers.miss_start(edit tx, transfer)
  }

  true
}

// Every worker's account. This is all that the watcher saves.
import json { Json }
import time { Date }
import ./accounts { Account }
import ./notices { Notice }
import ./plans { Changes, Plans }
import ./roster { Roster }

// The accounts have the roster's keys. A number is never used twice, even if its notice was
// withdrawn, so a file's name always stands for the same text.
pub type Ledger { accounts: Map<Text, Account> = Map(), last_number: Size = 0 }

pub Ledger is Json { is_saved = true }

pub fn Ledger.new() -> Ledger { Ledger {} }

// Returns what one worker has yet to hear. Somebody who isn't in the roster has no trips.
pub fn Ledger.news_for(self, worker: Str, crew: Roster, today: Date) -> Changes {
  nothing = Plans()
  told = @accounts.get(worker)?.told else nothing
  plans.news(told, crew.get(worker)?.plans else nothing, today)
}

// Returns the news for each worker who has any.
pub fn Ledger.news(self, crew: Roster, today: Date) -> Map<Text, Changes> {
  var all = Map<Text, Changes>()
  for worker in crew.keys() + @accounts.keys().filter(worker => not crew.has(worker)) {
    changes = @news_for(worker, crew, today)
    if not changes.is_empty() { all[worker] = changes }
  }

  all
}

// Returns each worker's posted notice, oldest first.
pub fn Ledger.posted(self) -> List<(Text, Notice)> {
  @accounts
    .filter_map((worker, account) => account.posted.map(notice => (copy worker, copy notice)))
    .sorted_by(((_, notice)) => notice.number)
}

pub fn Ledger.posted_to(self, worker: Str) -> read Notice? { @accounts.get(worker)?.posted }

pub fn Ledger.name_of(self, worker: Str, crew: Roster) -> Text {
  crew.get(worker)?.name else @accounts.get(worker)?.name else panic("nobody has that key")
}

pub fn Ledger.post(edit self, worker: Str, name: Str, changes: Changes) -> Notice {
  @last_number += 1
  edit account = @accounts.get_or_insert_by(worker, () => Account.new(name))

  // allow(slow-guard): it reads only this notice's changes, once.
  account.post(@last_number, name, changes)
  account.posted else panic("it has just been posted")
}

pub fn Ledger.mark_withdrawn(edit self, worker: Str) {
  edit account = @accounts.get(worker) else panic("whoever has a notice has an account")
  account.mark_withdrawn()

  // A name that was mistyped for a while needn't be remembered.
  if account.last_collected is none { _ = @accounts.swap_remove(worker) }
}

pub fn Ledger.mark_collected(edit self, worker: Str, today: Date) {
  edit account = @accounts.get(worker) else panic("whoever has a notice has an account")
  account.mark_collected(today)
}

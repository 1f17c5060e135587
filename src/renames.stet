// Which identifiers RENAME has given to traps lately, so that a request that was waiting meanwhile
// isn't taken to mean one of those traps.
import server/store
import ./arrivals { Arrival, ClientId }
import ./trap { TrapId }

const max_kept = 100_000

data Rename { client: ClientId, new_id: TrapId }

data RenameIndexes { new_id: store.Index<TrapId> }

RenameIndexes is store.Indexes<Int, Rename> {
  fn add_keys(edit self, _number: Int, rename: Rename) { @new_id.add(rename.new_id) }
}

// They're numbered from 1. A time wouldn't do, since a RENAME is run some while before it's saved,
// and clients only see it then. No request outlasts a restart, so these aren't saved.
pub type Renames { recent: store.Table<Int, Rename, store.Unsaved, RenameIndexes> = store.Table() }

pub Renames is store.Tables

pub fn Renames.new() -> Renames { Renames {} }

// How many there have been, including those that are forgotten.
pub fn Renames.count(self) -> Int { @recent.all().reversed().limit(1).keys().first() else 0 }

pub fn Renames.note(edit self, client: ClientId, new_id: TrapId, kept: Int = max_kept) {
  number = @count() + 1
  @recent.put(number, Rename { client, new_id })
  @recent.remove(number - kept)
}

// Whether another client's RENAME may have given this identifier to a trap since a request came.
pub fn Renames.may_have_given(self, id: TrapId, since: Arrival) -> Bool {
  are_some_forgotten = @count() - since.earliest.renames > @recent.size()
  are_some_forgotten
    or @recent
      .all_with_key(it => it.new_id, id)
      .after(since.earliest.renames)
      .any(found => found.value().client != since.client)
}

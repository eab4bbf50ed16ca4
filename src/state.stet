// The stored data, and the rules that every change to it has to follow.
import unicode
import server/saved_state { Tx }
import server/store
import ./names { Name }

// The lowest of server/members' roles that belongs to the sustainability office.
pub const office_rank = 1

pub data Site { name: Name }

pub data SiteIndexes { name: store.Index<Text> }

pub SiteIndexes is store.Indexes<Text, Site> {
  fn add_keys(edit self, _id: Text, site: Site) { @name.add_unique(unicode.name_key(site.name)) }
}

pub type State { pub sites: store.Table<Text, Site, store.InMemory, SiteIndexes> = store.Table() }

pub State is store.Tables

pub const database = saved_state.Database<State>.new()

pub State is saved_state.Stored {
  keeps_members = true

  // This runs after every change, whichever route made it. If a rule is broken, nothing is saved.
  fn rules(before: State, after: State, edit tx: Tx) {
    // A new table won't compile until it's listed here.
    State { sites } = after

    is_office = tx.role >= office_rank
    tx.guard_rule(
      "only the office changes sites",
      sites.all_changes(before.sites, (_, _, _) => is_office),
    )
  }
}

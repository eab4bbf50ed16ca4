// The stored data, and the rules that every change to it has to follow.
import unicode
import server/saved_state { Tx }
import server/store
import ./names { Name }
import ./roles { office_rank, Role }

// The role of someone outside the office. Who is in the office goes by their account's rank.
pub type Grant = auditor | manager(sites: List<Text>)

pub data Site { name: Name }

pub data SiteIndexes { name: store.Index<Text> }

pub SiteIndexes is store.Indexes<Text, Site> {
  fn add_keys(edit self, _id: Text, site: Site) { @name.add_unique(unicode.name_key(site.name)) }
}

pub type State {
  pub grants: store.Table<Text, Grant> = store.Table(),  // by account id
  pub sites: store.Table<Text, Site, store.InMemory, SiteIndexes> = store.Table(),
}

pub State is store.Tables

pub const database = saved_state.Database<State>.new()

pub fn State.role_of(self, account: Str, rank: Int) -> Role {
  if rank >= office_rank { return :office }
  match @grants.get(account) {
    some(:auditor) => :auditor
    some(:manager(sites)) => :manager(sites)
    none => :manager([])
  }
}

pub State is saved_state.Stored {
  keeps_members = true

  // This runs after every change, whichever route made it. If a rule is broken, nothing is saved.
  fn rules(before: State, after: State, edit tx: Tx) {
    // A new table won't compile until it's listed here.
    State { grants, sites } = after

    role = before.role_of(tx.user_id, tx.role)
    is_office_work = grants.all_changes(before.grants, (_, _, _) => role is :office)
      and sites.all_changes(before.sites, (_, _, _) => role is :office)
    tx.guard_rule("only the office changes roles and sites", is_office_work)
  }
}

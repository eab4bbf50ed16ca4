// The stored data, and the rules that every change to it has to follow.
import time { Date }
import unicode
import server/saved_state { Tx }
import server/store
import ./names { Name }
import ./periods { Period }
import ./roles { office_rank, Role }

// The role of someone outside the office. Who is in the office goes by their account's rank.
pub type Grant = auditor | manager(sites: List<Text>)

pub data Site { name: Name }

pub data SiteIndexes { name: store.Index<Text> }

pub SiteIndexes is store.Indexes<Text, Site> {
  fn add_keys(edit self, _id: Text, site: Site) { @name.add_unique(unicode.name_key(site.name)) }
}

pub type Utility = electricity | gas | heat | cooling | fuel | water | other

// Every day from `first_day` to `last_day` needs a bill. A meter that's still in use has no last
// day.
pub data Meter {
  site: Text,
  serial: Name,
  utility: Utility,
  unit: Name,
  first_day: Date,
  last_day: Date?,
} where first_day.day_number() <= (last_day else first_day).day_number()

pub fn Meter.service(self) -> Period {
  last_day = @last_day else Date { year: 9999, month: 12, day: 31 }
  Period { first: @first_day.day_number(), last: last_day.day_number() }
}

pub data MeterIndexes { site: store.Index<Text>, serial: store.Index<(Text, Text)> }

pub MeterIndexes is store.Indexes<Text, Meter> {
  fn add_keys(edit self, _id: Text, meter: Meter) {
    @site.add(meter.site)

    // A meter that was registered twice could have each of its days counted twice.
    @serial.add_unique((meter.utility.name, unicode.name_key(meter.serial)))
  }
}

pub type State {
  pub grants: store.Table<Text, Grant> = store.Table(),  // by account id
  pub sites: store.Table<Text, Site, store.InMemory, SiteIndexes> = store.Table(),
  pub meters: store.Table<Text, Meter, store.InMemory, MeterIndexes> = store.Table(),
}

pub State is store.Tables

pub const database = saved_state.Database<State>.new()

pub fn State.role_of(self, account: Str, rank: Int) -> Role {
  if rank >= office_rank { return :office }
  match @grants.get(account) {
    some(:auditor) => :auditor
    some(:manager(sites)) => :manager(sites)
    none => :manager([])
  }
}

pub State is saved_state.Stored {
  keeps_members = true

  // This runs after every change, whichever route made it. If a rule is broken, nothing is saved.
  fn rules(before: State, after: State, edit tx: Tx) {
    // A new table won't compile until it's listed here.
    State { grants, sites, meters } = after

    role = before.role_of(tx.user_id, tx.role)
    is_office_work = grants.all_changes(before.grants, (_, _, _) => role is :office)
      and sites.all_changes(before.sites, (_, _, _) => role is :office)
      and meters.all_changes(before.meters, (_, _, _) => role is :office)
    tx.guard_rule("only the office changes roles, sites and meters", is_office_work)
  }
}

// What each kind of person may do.

// The lowest of server/members' roles that belongs to the sustainability office.
pub const office_rank = 1

// The lowest rank of a first account. It outranks the rest of the office, so that it can manage
// their accounts.
pub const first_account_rank = office_rank + 1

// server/members lets one account manage another only if its rank is higher. So nobody can lower
// the highest, and this puts a new first account above all that were ever added before it.
pub fn next_first_account_rank(ranks: [Int]) -> Int {
  claim result >= first_account_rank and every rank in ranks { result > rank }

  max((ranks.max() else office_rank) + 1, first_account_rank)
}

pub type Role = office | auditor | manager(sites: List<Text>)

pub type Action =
  | see_manifest
  | see_site(Text)      // its meters, bills, files and reports
  | change_bills(Text)  // at that site

pub fn Role.may(self, action: Action) -> Bool {
  claim if self is :office { result }
  claim if self is :auditor { result == (action is not :change_bills(_)) }

  // A manager may do all that's about their own sites, and nothing else.
  claim if self is :manager(own) {
    result == any site in own { action == :see_site(site) or action == :change_bills(site) }
  }

  match (self, action) {
    (:office, _) | (:auditor, :see_manifest | :see_site(_)) => true
    (:auditor, :change_bills(_)) | (:manager(_), :see_manifest) => false
    (:manager(sites), :see_site(site) | :change_bills(site)) => sites.has(site)
  }
}

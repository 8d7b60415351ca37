// The setting STARTERS, which lists the email addresses that may start a record, separated by
// commas. If it's unset or blank, anyone may.
import unicode
import server/members { Members }

pub type Starters = anyone | only(List<Text>)

pub fn Starters.new(setting: Str) -> Starters {
  if unicode.trim(setting).is_empty() { return :anyone }
  :only(setting.split(',').list().map(address => unicode.lower(unicode.trim(address))))
}

// An address that hasn't been confirmed may be someone else's.
pub fn Starters.include(self, accounts: Members, account: Str) -> Bool {
  :only(addresses) = self else return true
  member = accounts.get(account) else return false
  not member.unconfirmed and addresses.has(unicode.lower(member.name))
}

// The setting STARTERS, which lists the email addresses that may start a record, separated by
// commas. If it's unset or blank, anyone may.
import unicode
import server/members { Members }

pub type Starters = anyone | only(List<Text>)

pub fn Starters.new(setting: Str) -> Starters {
  if unicode.trim(setting).is_empty() { return :anyone }
  :only(setting.split(',').list().map(address => Text(unicode.trim(address))))
}

// `by_name` ignores capitals, as signing in does, and only finds an address that's been confirmed.
pub fn Starters.include(self, accounts: Members, account: Str) -> Bool {
  match self {
    :anyone => true
    :only(addresses) => addresses.any(address => accounts.by_name(address)?.id == account)
  }
}

// Words what a finished split has found, when there's a register.
import ./register { Register }
import ./tally { Tally }

pub fn totals(register: Register, tally: Tally) -> Text {
  current = register.current_sites()
  quiet = current.count(site => tally.records_of(site) == 0)
  unknown = tally.unknown.size.with_noun("unknown code", "unknown codes")
  "{current.size.with_noun("site", "sites")}, {quiet.with_commas()} with no records, {unknown}"
}

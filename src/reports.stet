// Words what a finished split has found, when there's a register.
import ./checkpoint { Files }
import ./output
import ./register { Register }
import ./tally { Tally }

// `files` has to have every current site's.
pub fn summary(register: Register, tally: Tally, files: Files) -> Text {
  var text = "site,records,bytes\n"
  for site in register.current_sites() {
    size = files[output.path_of(:site(register.name_of(site)))].size
    text.add("{site},{tally.records_of(site)},{size}\n")
  }

  text
}

// Only a safe code is ever called unknown, so none needs quotes.
pub fn unknown_codes(tally: Tally) -> List<u8> {
  var entries = tally.unknown.entry_list(), text = copy "code,records,first_line\n".bytes
  entries.sort_by(entry => (-entry.value.records, entry.key[..]))
  for entry in entries {
    text.extend(entry.key)
    text.extend(",{entry.value.records},{entry.value.first_line}\n")
  }

  text
}

pub fn totals(register: Register, tally: Tally) -> Text {
  current = register.current_sites()
  quiet = current.count(site => tally.records_of(site) == 0)
  unknown = tally.unknown.size.with_noun("unknown code", "unknown codes")
  "{current.size.with_noun("site", "sites")}, {quiet.with_commas()} with no records, {unknown}"
}

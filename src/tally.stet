// What the reports need to know of the records so far. It stays empty without a register.
import ./sites { Code }

pub data Unknown { records: Size, first_line: Size }

pub data Tally {
  filed: Map<Code, Size> = Map(),           // The records of each site that has any.
  unknown: Map<List<u8>, Unknown> = Map(),  // Each code that isn't listed, trimmed and in capitals.
}

pub fn Tally.records_of(self, site: Code) -> Size { @filed.get(site) else 0 }

pub fn Tally.add_filed(edit self, site: Code) { @filed.get_or_insert(site, 0) += 1 }

pub fn Tally.add_unknown(edit self, key: [u8], line_number: Size) {
  @unknown.get_or_insert(key, Unknown { records: 0, first_line: line_number }).records += 1
}

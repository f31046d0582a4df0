// What the scheme's register of sites means.
import ./sites { Code, Name }

const padding = ascii_set(" \t")

pub data Register {
  // Each code that's listed, old or current, in capitals, and the current site that it belongs to.
  site_by_code: Map<List<u8>, Code>,
  name_by_site: Map<Code, Name> = Map(),  // Each current site whose file isn't called by its code.
}

// The order of the codes doesn't count.
pub spec fn mean_the_same(a: Register?, b: Register?) -> Bool {
  opaque

  claim if identical(a, b) { result }
  claim if result { (a is none) == (b is none) }

  // No site's file is renamed.
  claim if result and a is some(first) and b is some(second) {
    every site: Code { first.name_of(site) == second.name_of(site) }
  }

  a == b
}

pub fn trimmed(cell: [u8]) -> [u8] { cell.trim_chars(padding) }

// Returns the form in which codes are compared.
pub fn key_of(cell: [u8]) -> List<u8> { trimmed(cell).upper_ascii() }

// Returns none if the code isn't listed.
pub fn Register.site_of(self, cell: [u8]) -> read Code? { @site_by_code.get(key_of(cell)) }

// Returns what the site's file is called.
pub fn Register.name_of(self, site: Code) -> Name { @name_by_site.get(site) else site }

// Returns true if no two current sites would share a file.
pub spec fn Register.has_distinct_names(self) -> Bool {
  opaque
  every _, site in @site_by_code {
    every _, other in @site_by_code { site == other or @name_of(site) != @name_of(other) }
  }
}

// Returns the names that files have in place of codes.
pub fn given_names(register: Register?) -> Set<Text> {
  claim every name: Text {
    result.has(name)
      == (register is some(listed) and any _, given in listed.name_by_site { given == name })
  }

  var names = Set<Text>()
  if register is some(listed) {
    for _, name in listed.name_by_site { names.add(name) }
  }

  names
}

// Returns each current site once, in byte order.
pub fn Register.current_sites(self) -> List<Code> {
  claim every _, site in @site_by_code { result.has(site) }
  claim every site in result { @site_by_code.values().has(site) }
  claim every index in 1..result.size { result[index - 1] < result[index] }

  var current = @site_by_code.values()
  current.sort()
  current.dedup()
  current
}

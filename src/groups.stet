// Writes out the groups that a requirement or a permit names.

import ./meaning { is_named }
import ./problem { Problem }
import ./source

pub fn expand(
  codes: [source.Name],
  groups: [source.Name],
  written: source.Catalog,
) -> List<source.Name> {
  claim if succeeds {
    every code: Text {
      (any each in result { each == code }) == is_named(written, code, codes, groups)
    }
  }

  var expanded = copy codes
  for name in groups {
    expanded.extend(written.groups.get(name) else fail Problem.unknown_group(name))
  }

  expanded
}

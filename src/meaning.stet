// What a catalog means as it was written. Only claims use these definitions, and they call none of
// the code that compiles or audits.

import ./source { Catalog, Name }

// Two codes are one course if no way of numbering codes can tell them apart without splitting a
// list of equivalents. So equivalence goes both ways, and carries through a shared code.
pub spec fn is_same_course(written: Catalog, a: Str, b: Str) -> Bool {
  every numbers: Map<Text, Size> {
    if splits_no_list(written, numbers) { numbers.get(a) == numbers.get(b) }
  }
}

pub spec fn splits_no_list(written: Catalog, numbers: Map<Text, Size>) -> Bool {
  every codes in written.equivalents {
    every code in codes {
      numbers.has(code) and numbers.get(code) == numbers.get(codes[0])
    }
  }
}

// This very code is among the courses, or in one of the groups.
pub spec fn is_named(written: Catalog, code: Str, courses: [Name], groups: [Name]) -> Bool {
  (any each in courses { each == code }) or any name in groups {
    written.groups.get(name) is some(members) and any each in members { each == code }
  }
}

// The code, or one of its equivalents, is among the courses or in one of the groups.
pub spec fn is_listed(written: Catalog, code: Str, courses: [Name], groups: [Name]) -> Bool {
  any named: Text {
    is_named(written, named, courses, groups) and is_same_course(written, named, code)
  }
}

// The permit with this index lists the course, and names the requirement.
pub spec fn permit_covers(written: Catalog, index: Int, code: Str, requirement: Str) -> Bool {
  written.double_counting.get(index) is some(permit)
    and is_listed(written, code, permit.courses, permit.groups)
    and any name in permit.requirements { name == requirement }
}

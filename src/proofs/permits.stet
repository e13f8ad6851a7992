part of permits

// Each course that a requirement lists has the permit that applies there, if it's among the first
// `count`.
spec fn Known.has_listed_permits(
  self,
  permits: Permits,
  written: source.Catalog,
  count: Int,
) -> Bool {
  every at, requirement in @requirements {
    every course, code in requirement.courses {
      every index: Size {
        (permits.get((course, at)) == index)
          == (index < count and applies_in(written, index, code, at))
      }
    }
  }
}

// Each permit that a course has applies to it, and is in all the requirements that it names.
spec fn Known.has_whole_permits(self, permits: Permits, written: source.Catalog) -> Bool {
  every code, course in @courses {
    every at: Size {
      if permits.get((course, at)) is some(index) {
        applies_in(written, index, code, at) and every other: Size {
          if applies_in(written, index, code, other) { permits.get((course, other)) == index }
        }
      }
    }
  }
}

// If it's granted, the key has this permit now, and had no other. If not, it has what it had.
spec fn has_gained(
  before: Permits,
  after: Permits,
  key: (Course, Size),
  index: Size,
  is_granted: Bool,
) -> Bool {
  if is_granted {
    after.get(key) == index and (before.get(key) is none or before.get(key) == index)
  } else {
    after.get(key) == before.get(key)
  }
}

// Wherever a permit applies, it also does in a requirement that lists the course.
proof fn none_is_left_out(
  known: Known,
  where_listed: Permits,
  permits: Permits,
  written: source.Catalog,
) {
  require known.is_from(written), known.has_whole_permits(permits, written)
  require known.has_listed_permits(where_listed, written, written.double_counting.size)
  require every at, requirement in known.requirements {
    every course, _ in requirement.courses {
      if where_listed.get((course, at)) is some(index) { permits.get((course, at)) == index }
    }
  }

  claim known.has_all_permits(permits, written)

  prove every code, course in known.courses {
    every at, requirement in known.requirements {
      every index: Size {
        if requirement.courses.has(course) and applies_in(written, index, code, at) {
          permits.get((course, at)) == index
        }
      }
    }
  }
}

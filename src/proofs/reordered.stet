part of proved

// Reordering a catalog's permits doesn't change what it allows.

spec fn has_same_permits(a: source.Catalog, b: source.Catalog) -> Bool {
  identical(b, source.Catalog { ..a, double_counting: b.double_counting })
    and every permit in a.double_counting { b.double_counting.has(permit) }
}

proof fn no_fewer_when_reordered(a: source.Catalog, b: source.Catalog, transcript: [Attempt]) {
  require has_same_permits(a, b)

  claim if compile(a) returns first
      and compile(b) returns second
      and audit(first, transcript) returns before
      and audit(second, transcript) returns after {
    before.filled <= after.filled
  }

  if compile(b) returns second and audit(second, transcript) returns after {
    prove every seats: List<Seat> {
      if allows(a, transcript, seats) { seats.size <= after.filled }
    } by {
      still_allowed(a, b, transcript, seats)
      no_written_way_does_better(b, transcript, seats)
    }
  }

  a_report_keeps_the_written_rules(a, transcript)
}

proof fn still_allowed(a: source.Catalog, b: source.Catalog, transcript: [Attempt], seats: [Seat]) {
  require has_same_permits(a, b), allows(a, transcript, seats)

  claim allows(b, transcript, seats)

  prove every second in 0..seats.size {
    every first in 0..second { may_both_count(b, seats[first], seats[second]) }
  } by {
    both_still_count(a, b, seats[first], seats[second])
  }
}

proof fn both_still_count(a: source.Catalog, b: source.Catalog, first: Seat, second: Seat) {
  require has_same_permits(a, b), may_both_count(a, first, second)

  claim may_both_count(b, first, second)

  same_lists(a, b)
  prove every index, permit in a.double_counting {
    every other, moved in b.double_counting {
      if permit == moved {
        uses_permit(a, first, index) == uses_permit(b, first, other)
          and uses_permit(a, second, index) == uses_permit(b, second, other)
      }
    }
  }
}

proof fn same_lists(a: source.Catalog, b: source.Catalog) {
  require has_same_permits(a, b)

  claim every x: Text {
    every y: Text { is_same_course(a, x, y) == is_same_course(b, x, y) }
  }

  claim every code: Text {
    every courses: List<source.Name> {
      every groups: List<source.Name> {
        is_listed(a, code, courses, groups) == is_listed(b, code, courses, groups)
      }
    }
  }
}

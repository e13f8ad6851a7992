part of proved

// Lemmas that count an assignment's places, by permit and by requirement.

// A course fills at most one place without a permit, and at most one under each permit.
proof fn each_permit_gives_one_more_place(
  catalog: Catalog,
  transcript: [Attempt],
  placements: [Placement],
  key: CourseKey,
  permits: [Int],
) {
  require is_allowed(catalog, transcript, placements)
  require every requirement in 0..catalog.requirements.size {
    every permit: Size {
      if catalog.is_permit_for(permit, key, requirement) { permits.has(permit) }
    }
  }

  claim placements.count(each => catalog.key_of(each.attempt.course) == key) <= 1 + permits.size

  spec own = placements.filter(each => catalog.key_of(each.attempt.course) == key)
  pigeonhole(own, each => permit_number(each), [-1] + permits)
}

spec fn permit_number(placement: Placement) -> Int { placement.ticket.permit else -1 }

// If `a` never has more than `b` in any of the first requirements, it can't make up for having
// less.
proof fn no_shortfall(a: [Placement], b: [Placement], count: Int) {
  require count >= 0, every index in 0..count { filled_in(a, index) <= filled_in(b, index) }

  spec total_a = a.count(each => each.requirement < count)
  spec total_b = b.count(each => each.requirement < count)
  claim total_a <= total_b
  claim if total_a == total_b {
    every index in 0..count { filled_in(a, index) == filled_in(b, index) }
  }

  if count > 0 {
    no_shortfall(a, b, count - 1)
    split_off_last(a, count)  // A total is the earlier requirements' places and the last one's.
    split_off_last(b, count)  // Both totals split in the same way.
  }
}

proof fn split_off_last(placements: [Placement], count: Int) {
  claim placements.count(each => each.requirement < count)
    == placements.count(each => each.requirement < count - 1) + filled_in(placements, count - 1)
}

proof fn as_full_is_as_complete(
  catalog: Catalog,
  a: [Attempt],
  first: Report,
  b: [Attempt],
  second: Report,
) {
  require any way: List<Placement> { is_allowed(catalog, a, way) and first.shows(catalog, way) }
  require any way: List<Placement> { is_allowed(catalog, b, way) and second.shows(catalog, way) }

  claim if first.filled >= second.filled and second.is_complete { first.is_complete }

  prove every mine: List<Placement> {
    every way: List<Placement> {
      if is_allowed(catalog, a, mine)
          and first.shows(catalog, mine)
          and is_allowed(catalog, b, way)
          and second.shows(catalog, way)
          and first.filled >= second.filled
          and second.is_complete {
        first.is_complete
      }
    }
  } by {
    prove mine.count(each => each.requirement < catalog.requirements.size) == mine.size
    no_shortfall(mine, way, catalog.requirements.size)
  }
}

proof fn transfers_are_shown(written: source.Catalog, report: Report) {
  claim every seats: List<Seat> {
    if is_report_of(report, written, seats) {
      every index, progress in report.requirements {
        progress.filled_by.count(attempt => attempt.is_transfer)
          == seats.count(seat => seat.requirement == index and seat.attempt.is_transfer)
      }
    }
  }
}

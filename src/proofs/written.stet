part of proved

// A placement is a seat and the ticket that it spends. These lemmas carry facts between the two.

spec fn seat_of(placement: Placement) -> Seat {
  Seat { attempt: placement.attempt, requirement: placement.requirement }
}

// The ticket means nothing unless the requirement accepts the attempt.
spec fn placement_of(catalog: Catalog, seat: Seat) -> Placement {
  course = catalog.key_of(seat.attempt.course)
  ticket = Ticket { course, permit: catalog.permit_for(course, seat.requirement) }
  Placement { attempt: seat.attempt, requirement: seat.requirement, ticket }
}

spec fn are_paired(placements: [Placement], seats: [Seat]) -> Bool {
  placements.size == seats.size
    and every at, placement in placements { seat_of(placement) == seats[at] }
}

proof fn accepted_alike(
  written: source.Catalog,
  catalog: Catalog,
  transcript: [Attempt],
  seat: Seat,
) {
  require is_compiled_from(catalog, written)

  claim is_candidate(catalog, transcript, placement_of(catalog, seat))
    == (transcript.has(seat.attempt) and accepts(written, seat))
}

proof fn ticket_is_as_written(written: source.Catalog, catalog: Catalog, seat: Seat) {
  require is_compiled_from(catalog, written), accepts(written, seat)

  spec ticket = placement_of(catalog, seat).ticket
  claim catalog.key_of(seat.attempt.course) == ticket.course
  claim every index: Size {
    (ticket.permit == index) == uses_permit(written, seat, index)
  }
}

proof fn clash_alike(written: source.Catalog, catalog: Catalog, a: Seat, b: Seat) {
  require is_compiled_from(catalog, written)
  require accepts(written, a), accepts(written, b)

  claim may_both_count(written, a, b)
    == (placement_of(catalog, a).ticket != placement_of(catalog, b).ticket)

  ticket_is_as_written(written, catalog, a)
  ticket_is_as_written(written, catalog, b)
}

proof fn counted_alike(placements: [Placement], seats: [Seat], index: Int) {
  require are_paired(placements, seats)

  claim filled_in(placements, index) == seats_in(seats, index)
  claim placements.count(each => each.attempt.is_transfer)
    == seats.count(seat => seat.attempt.is_transfer)
  claim placements.count(each => each.requirement == index and each.attempt.is_transfer)
    == seats.count(seat => seat.requirement == index and seat.attempt.is_transfer)
  claim placements.filter(each => each.requirement == index).map(each => each.attempt)
    == seats.filter(seat => seat.requirement == index).map(seat => seat.attempt)

  if seats.size > 0 {
    counted_alike(placements[..seats.size - 1], seats[..seats.size - 1], index)
  }
}

proof fn allowed_alike(
  written: source.Catalog,
  catalog: Catalog,
  transcript: [Attempt],
  placements: [Placement],
  seats: [Seat],
) {
  require is_compiled_from(catalog, written)
  require placements.size == seats.size
  require every at, seat in seats { placements[at] == placement_of(catalog, seat) }

  claim is_allowed(catalog, transcript, placements) == allows(written, transcript, seats)
  claim every index in 0..written.requirements.size {
    filled_in(placements, index) == seats_in(seats, index)
  } by {
    counted_alike(placements, seats, index)
  }

  prove every at, seat in seats {
    is_candidate(catalog, transcript, placements[at])
      == (transcript.has(seat.attempt) and accepts(written, seat))
  } by {
    accepted_alike(written, catalog, transcript, seat)
  }

  prove every second in 0..seats.size {
    every first in 0..second {
      if accepts(written, seats[first]) and accepts(written, seats[second]) {
        may_both_count(written, seats[first], seats[second])
          == (placements[first].ticket != placements[second].ticket)
      }
    }
  } by {
    clash_alike(written, catalog, seats[first], seats[second])
  }

  counted_alike(placements, seats, 0)
  prove every index in 0..written.requirements.size {
    filled_in(placements, index) == seats_in(seats, index)
      and placements.count(each => each.requirement == index and each.attempt.is_transfer)
        == seats.count(seat => seat.requirement == index and seat.attempt.is_transfer)
  } by {
    counted_alike(placements, seats, index)
  }
}

proof fn shown_alike(
  written: source.Catalog,
  catalog: Catalog,
  report: Report,
  placements: [Placement],
  seats: List<Seat>,
) {
  require is_compiled_from(catalog, written),
    are_paired(placements, seats),
    report.shows(catalog, placements)

  claim is_report_of(report, written, seats)

  prove every index, progress in report.requirements {
    filled_in(placements, index) == seats_in(seats, index)
      and progress.filled_by
        == seats.filter(seat => seat.requirement == index).map(seat => seat.attempt)
  } by {
    counted_alike(placements, seats, index)
  }
}

proof fn within_permits(
  written: source.Catalog,
  catalog: Catalog,
  transcript: [Attempt],
  seats: List<Seat>,
  code: Text,
) {
  require is_compiled_from(catalog, written)
  require allows(written, transcript, seats)

  spec permits = permits_listing(written, code, written.double_counting)
  claim seats.count(seat => is_same_course(written, code, seat.attempt.course)) <= 1 + permits.size

  spec placements = seats.map(seat => placement_of(catalog, seat))
  allowed_alike(written, catalog, transcript, placements, seats)
  each_permit_gives_one_more_place(catalog, transcript, placements, catalog.key_of(code), permits)
}

spec fn permits_listing(written: source.Catalog, code: Text, permits: [source.Permit]) -> [Int] {
  claim result.size
    == permits.count(permit => is_listed(written, code, permit.courses, permit.groups))
  claim every index, permit in permits {
    if is_listed(written, code, permit.courses, permit.groups) { result.has(index) }
  }

  last = permits.last() else return []
  earlier = permits_listing(written, code, permits[..permits.size - 1])
  if is_listed(written, code, last.courses, last.groups) {
    earlier + [permits.size - 1]
  } else {
    earlier
  }
}

spec fn is_under(written: source.Catalog, permit: source.Permit, code: Str, seat: Seat) -> Bool {
  written.requirements.get(seat.requirement) is some(requirement)
    and (any name in permit.requirements { name == requirement.name })
    and is_same_course(written, code, seat.attempt.course)
}

proof fn seated_under_only_once(
  written: source.Catalog,
  catalog: Catalog,
  transcript: [Attempt],
  permit: source.Permit,
  code: Text,
  report: Report,
  first: Size,
  second: Size,
) {
  require is_compiled_from(catalog, written)
  require any each in written.double_counting { each == permit }
  require applies(written, permit, code)

  claim every seats: List<Seat> {
    if allows(written, transcript, seats) and is_report_of(report, written, seats) {
      first == second
        or not counts_under(written, permit, code, report, first)
        or not counts_under(written, permit, code, report, second)
    }
  } by {
    seated_under(written, permit, code, report, seats, first)
    seated_under(written, permit, code, report, seats, second)
    prove every later in 0..seats.size {
      every earlier in 0..later {
        not is_under(written, permit, code, seats[earlier])
          or not is_under(written, permit, code, seats[later])
      }
    } by {
      clash_under_one_permit(written, catalog, permit, code, seats[earlier], seats[later])
    }
  }
}

proof fn seated_under(
  written: source.Catalog,
  permit: source.Permit,
  code: Text,
  report: Report,
  seats: [Seat],
  index: Size,
) {
  require is_report_of(report, written, seats)

  claim if counts_under(written, permit, code, report, index) {
    any seat in seats {
      seat.requirement == index and is_under(written, permit, code, seat)
    }
  }
}

proof fn clash_under_one_permit(
  written: source.Catalog,
  catalog: Catalog,
  permit: source.Permit,
  code: Text,
  a: Seat,
  b: Seat,
) {
  require is_compiled_from(catalog, written)
  require any each in written.double_counting { each == permit }
  require applies(written, permit, code)

  claim if is_under(written, permit, code, a) and is_under(written, permit, code, b) {
    not may_both_count(written, a, b)
  }

  prove every index, each in written.double_counting {
    if each == permit
        and is_under(written, permit, code, a)
        and is_under(written, permit, code, b) {
      uses_permit(written, a, index) and uses_permit(written, b, index)
    }
  }
}

// Checks a catalog's permits, and finds where each one applies.
//
// A permit applies to a course that it holds, if one of its requirements lists that course. It then
// applies in every requirement that it names, since an approval can put the course in any of them.

part proofs/permits

import ./catalog { Permits, Requirement }
import ./groups { expand }
import ./meaning {
  applies, applies_in, applies_to_each_course, is_listed, is_unambiguous, names_only_requirements,
}
import ./numbering { Course, is_numbering }
import ./problem { Problem }
import ./source

// What the permits refer to, once the rest of the catalog has been compiled.
pub data Known {
  requirements: read List<Requirement>,
  // A requirement's position among these is its index.
  names: read Set<Text>,
  courses: read Map<Text, Course>,
}

// The order of these steps decides which mistake is named, in a catalog that has several.
pub fn compile_permits(written: source.Catalog, known: Known) -> Permits {
  proved require known.is_from(written)
  claim if succeeds { known.has_all_permits(result, written) }
  claim if succeeds {
    every permit in written.double_counting {
      names_only_requirements(written, permit)
        and is_unambiguous(permit)
        and applies_to_each_course(written, permit)
    }
  }

  var where_listed = Permits()
  for index in 0..written.double_counting.size {
    grant_where_listed(edit where_listed, index, written, known)
  }

  for permit in written.double_counting {
    check_only_one(permit)
    check_courses(permit, known)
  }

  grant_wherever_named(where_listed, written, known)
}

// Grants the permit with this index to each course that it holds, in those of its requirements that
// list the course.
fn grant_where_listed(edit permits: Permits, index: Size, written: source.Catalog, known: Known) {
  proved require known.is_from(written), known.has_listed_permits(permits, written, index)
  claim if succeeds { known.has_listed_permits(permits, written, index + 1) }
  claim if succeeds {
    names_only_requirements(written, written.double_counting[index])
  }

  permit = written.double_counting[index]
  held = held_courses(permit, written, known)
  for done, name in permit.requirements {
    invariant every at, each in known.requirements {
      every course, _ in each.courses {
        is_granted =
          held.has(course) and permit.requirements[..done].has(written.requirements[at].name)
        has_gained(old permits, permits, (course, at), index, is_granted)
      }
    }

    requirement = known.index_of(name)
    prove written.requirements[requirement].name == name
    spec before = permits
    for count, course in held {
      invariant every key: (Course, Size) {
        is_granted = key.1 == requirement
          and held[..count].has(key.0)
          and known.requirements[requirement].courses.has(key.0)
        has_gained(before, permits, key, index, is_granted)
      }

      code = known.requirements[requirement].courses.get(course) else continue
      grant(edit permits, (course, requirement), index, code, name)
    }
  }
}

// Takes each permit that applies to a course to all the requirements that it names.
fn grant_wherever_named(where_listed: Permits, written: source.Catalog, known: Known) -> Permits {
  proved require known.is_from(written)
  proved require known.has_listed_permits(where_listed, written, written.double_counting.size)
  claim if succeeds { known.has_all_permits(result, written) }

  var permits = Permits()
  for at, requirement in known.requirements {
    for course, code in requirement.courses {
      invariant known.has_whole_permits(permits, written)
      invariant every key, granted in where_listed {
        if key.1 <= at
            and known.requirements[key.1].courses.has(key.0)
            and (key.1 < at or not _rest.has(key.0)) {
          permits.get(key) == granted
        }
      }

      index = where_listed.get((course, at)) else continue

      // An earlier requirement may have listed the course under this permit too.
      if permits.get((course, at)) != index {
        grant_in_each(edit permits, index, course, code, written, known)
      }
    }
  }

  proof none_is_left_out(known, where_listed, permits, written)
  permits
}

// Grants the permit with this index to one course, in each of its requirements.
fn grant_in_each(
  edit permits: Permits,
  index: Size,
  course: Course,
  code: Str,
  written: source.Catalog,
  known: Known,
) {
  proved require known.is_from(written), known.has_whole_permits(permits, written)
  proved require known.courses.get(code) == course
  proved require written.double_counting.get(index) is some(permit)
    and applies(written, permit, code)
  claim if succeeds { known.has_whole_permits(permits, written) }
  claim if succeeds {
    every key: (Course, Size) {
      has_gained(
        old permits,
        permits,
        key,
        index,
        key.0 == course and applies_in(written, index, code, key.1),
      )
    }
  }

  names = written.double_counting[index].requirements
  for done, name in names {
    invariant every key: (Course, Size) {
      is_named = written.requirements.get(key.1) is some(each) and names[..done].has(each.name)
      has_gained(old permits, permits, key, index, key.0 == course and is_named)
    }

    grant(edit permits, (course, known.index_of(name)), index, code, name)
  }
}

// With two permits there, it would be unclear which one's extra place the course had used.
fn grant(edit permits: Permits, key: (Course, Size), index: Size, code: Str, name: Str) {
  if permits.get_or_insert(key, index) != index { fail Problem.overlapping_permits(code, name) }
}

// A code that has no number is in no requirement, so it's left out.
fn held_courses(permit: source.Permit, written: source.Catalog, known: Known) -> List<Course> {
  proved require is_numbering(written, known.courses)
  claim if succeeds {
    every code, course in known.courses {
      result.has(course) == is_listed(written, code, permit.courses, permit.groups)
    }
  }

  expand(permit.courses, permit.groups, written).filter_map(code => known.courses.get(code))
}

fn Known.index_of(self, name: Str) -> Size {
  @names.position(name) else fail Problem.unknown_requirement(name)
}

fn check_only_one(permit: source.Permit) {
  claim succeeds == is_unambiguous(permit)

  names = Set.of(permit.requirements)
  if names.size > 1 and not permit.only_one { fail Problem.ambiguous_permit(names.keys()) }
}

// A permit's groups aren't checked, since a group may have been made for something else.
fn check_courses(permit: source.Permit, known: Known) {
  claim every written: source.Catalog {
    if known.is_from(written) { succeeds == applies_to_each_course(written, permit) }
  }

  named = Set.of(permit.requirements)
  for code in permit.courses {
    is_applied = known.courses.get(code) is some(course)
      and known.requirements.any(each => each.courses.has(course) and named.has(each.name))
    if not is_applied { fail Problem.unlisted_permit_course(code) }
  }
}

// ---- What `compile_permits` needs, and what it promises ----

pub spec fn are_names_of(names: Set<Text>, requirements: [source.Requirement]) -> Bool {
  names.size == requirements.size
    and every index, requirement in requirements { names.position(requirement.name) == index }
}

pub spec fn Known.is_from(self, written: source.Catalog) -> Bool {
  is_numbering(written, @courses)
    and are_names_of(@names, written.requirements)
    and @requirements.size == written.requirements.size
    and every index, original in written.requirements {
      @requirements[index].name == original.name
        and (every course, code in @requirements[index].courses { @courses.get(code) == course })
        and every code: Text {
          (@courses.get(code) is some(course) and @requirements[index].courses.has(course))
            == is_listed(written, code, original.courses, original.groups)
        }
    }
}

// The table has a permit for a course and a requirement exactly when that one applies there.
pub spec fn Known.has_all_permits(self, permits: Permits, written: source.Catalog) -> Bool {
  every code: Text {
    every at: Size {
      every index: Size {
        (@courses.get(code) is some(course) and permits.get((course, at)) == index)
          == applies_in(written, index, code, at)
      }
    }
  }
}

// Finds courses that lists of equivalents have made one, though no single list says so.

import ./meaning { holds_each_listed_code, is_in_a_requirement, merges_only_on_purpose }
import ./numbering { Course, is_numbering }
import ./source { Catalog, Name }

// Returns a course's listed codes, if no list of equivalents holds them all. There are then at
// least two, since `courses` has only the codes that are in some list.
pub fn accidental_merge(
  written: Catalog,
  listed: [Name],
  courses: Map<Text, Course>,
) -> List<Text>? {
  proved require is_numbering(written, courses)
  proved require every code: Text {
    (any each in listed { each == code }) == is_in_a_requirement(written, code)
  }

  claim if result is none { merges_only_on_purpose(written) }

  codes_of = codes_by_course(listed, courses)
  held = courses_held_whole(written.equivalents, codes_of, courses)
  for course, codes in codes_of {
    if not held.has(course) { return codes.keys() }
  }

  // If no requirement lists a course, any of its lists will do.
  prove every list in written.equivalents {
    every code in list {
      courses.get(code) is some(course)
        and (held.has(course) or holds_each_listed_code(written, list, code))
    }
  }

  none
}

// A code that has no number has no equivalents, so it's left out.
fn codes_by_course(listed: [Name], courses: Map<Text, Course>) -> Map<Course, Set<Text>> {
  claim every code: Text {
    every course: Course {
      (result.get(course) is some(codes) and codes.has(code))
        == (courses.get(code) == course and any each in listed { each == code })
    }
  }

  var found = Map<Course, Set<Text>>()
  for code in listed {
    course = courses.get(code) else continue
    found.get_or_insert(course, Set()).add(code)
  }

  found
}

// The courses that have all their codes in one of the lists.
fn courses_held_whole(
  lists: [List<Name>],
  codes_of: Map<Course, Set<Text>>,
  courses: Map<Text, Course>,
) -> Set<Course> {
  claim every course in result {
    codes_of.get(course) is some(codes) and any list in lists {
      every code in codes {
        any each in list { each == code }
      }
    }
  }

  var held = Set<Course>()
  for list in lists {
    first = list.first() else continue
    course = courses[first]
    if codes_of.get(course) is some(codes) and Set<Text>.of(list).has_all(codes) {
      held.add(course)
    }
  }

  held
}

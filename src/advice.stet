// Finds the courses that would bring a student closer to the degree.

import ./catalog { Catalog }
import ./forecast { Forecast }
import ./numbering { Course }
import ./placement { candidates }
import ./source { Name }
import ./transcript { Attempt, Grade }

// A course to pass at the university itself, with at least that grade.
pub data Suggestion { course: Text, min_grade: Grade, is_retake: Bool }

// A course's first code, and the grades at which one more requirement begins to accept it.
type ListedCourse { code: Name, thresholds: List<Grade> = [] }

// Returns each course that would, by itself, fill more than `filled` places. It may do that
// indirectly, by freeing another course or some of a transfer limit.
pub fn helpful_courses(catalog: Catalog, attempts: [Attempt], filled: Size) -> List<Suggestion> {
  attempted = Set.of(attempts.filter_map(attempt => catalog.course_of(attempt.course)))
  var forecast = Forecast(catalog, candidates(catalog, attempts), filled)
  var suggestions = List<Suggestion>()
  for course, listed in listed_courses(catalog) {
    for grade in listed.thresholds.sorted_by(each => each.rank) {
      if forecast.gains_from(candidates(catalog, [Attempt { course: listed.code, grade }])) {
        is_retake = attempted.has(course)
        suggestions.push(Suggestion { course: listed.code, min_grade: grade, is_retake })
        break
      }
    }
  }

  suggestions.sorted_by(each => each.course[..])
}

// Every course that a requirement lists, with the code that a suggestion gives it.
pub fn suggested_codes(catalog: Catalog) -> List<Text> {
  claim every requirement in catalog.requirements {
    every course, _ in requirement.courses {
      any code in result { catalog.course_of(code) == course }
    }
  }

  listed_courses(catalog).map((_, listed) => listed.code)
}

fn listed_courses(catalog: Catalog) -> Map<Course, ListedCourse> {
  claim every course, listed in result { catalog.course_of(listed.code) == course }
  claim every requirement in catalog.requirements {
    every course, _ in requirement.courses { result.has(course) }
  }

  var found = Map<Course, ListedCourse>()
  for requirement in catalog.requirements {
    for course, code in requirement.courses {
      edit listed = found.get_or_insert(course, ListedCourse { code })
      listed.thresholds.push_unique(requirement.min_grade)
    }
  }

  found
}

// Finds the courses that would bring a student closer to the degree.

import ./catalog { Catalog }
import ./forecast { Forecast }
import ./numbering { Course }
import ./placement { candidates }
import ./source { Name }
import ./transcript { Attempt, Grade }

// A course to pass at the university itself, with at least that grade.
pub data Suggestion { course: Text, min_grade: Grade, is_retake: Bool }

// A course, and the grades at which one more requirement begins to accept it.
type Offering { code: Name, thresholds: List<Grade> = [] }

// Returns each course that would, by itself, fill more than `filled` places. It may do that
// indirectly, by freeing another course or some of a transfer limit.
pub fn helpful_courses(catalog: Catalog, attempts: [Attempt], filled: Size) -> List<Suggestion> {
  attempted = Set.of(attempts.filter_map(attempt => catalog.course_of(attempt.course)))
  var forecast = Forecast(catalog, candidates(catalog, attempts), filled)
  var suggestions = List<Suggestion>()
  for course, offering in offerings(catalog) {
    for grade in offering.thresholds.sorted_by(each => each.rank) {
      if forecast.gains_from(candidates(catalog, [Attempt { course: offering.code, grade }])) {
        is_retake = attempted.has(course)
        suggestions.push(Suggestion { course: offering.code, min_grade: grade, is_retake })
        break
      }
    }
  }

  suggestions.sorted_by(each => each.course[..])
}

// Every course that a requirement lists, with the code that a suggestion gives it.
pub fn suggested_codes(catalog: Catalog) -> List<Text> {
  claim every requirement in catalog.requirements {
    every course, _ in requirement.courses {
      any code in result { catalog.course_of(code) == course }
    }
  }

  offerings(catalog).map((_, offering) => offering.code)
}

fn offerings(catalog: Catalog) -> Map<Course, Offering> {
  claim every course, offering in result { catalog.course_of(offering.code) == course }
  claim every requirement in catalog.requirements {
    every course, _ in requirement.courses { result.has(course) }
  }

  var found = Map<Course, Offering>()
  for requirement in catalog.requirements {
    for course, code in requirement.courses {
      edit offering = found.get_or_insert(course, Offering { code })
      offering.thresholds.push_unique(requirement.min_grade)
    }
  }

  found
}

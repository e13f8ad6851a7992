// One catalog year of one degree, in the form that audits and plans use. compile.stet makes it.

import ./numbering { Course, CourseKey }
import ./source
import ./transcript { Letter }

pub type Catalog {
  pub readonly degree: Text,
  pub readonly year: Int,
  pub readonly min_transfer_grade: Letter,
  pub readonly pass_counts_as: Letter,
  pub readonly max_transfer_places: u32?,
  pub readonly requirements: List<Requirement>,
  courses: Map<Text, Course>,
  permits: Permits,
}
  claim every requirement in @requirements {
    every course, code in requirement.courses { @courses.get(code) == course }
  }

pub data Requirement {
  name: Text,
  places: u32,
  max_transfer_places: u32,
  min_grade: Letter,
  // Each has the code that it was first listed by.
  courses: Map<Course, source.Name>,
} where places <= courses.size

// For a course and a requirement's index, the index of the permit that applies to the course and
// names the requirement. The requirement needn't list the course, since an approval can put it
// there.
pub type Permits = Map<(Course, Size), Size>

pub fn Catalog.new(
  written: source.Catalog,
  take requirements: List<Requirement>,
  take courses: Map<Text, Course>,
  take permits: Permits,
) -> Catalog {
  proved require every requirement in requirements {
    every course, code in requirement.courses { courses.get(code) == course }
  }

  Catalog {
    degree: written.degree,
    year: written.year,
    min_transfer_grade: written.min_transfer_grade,
    pass_counts_as: written.pass_counts_as,
    max_transfer_places: written.max_transfer_places,
    requirements,
    courses,
    permits,
  }
}

// How many more courses it lists than it needs. With none to spare, every one is required.
pub fn Requirement.courses_to_spare(self) -> Size { @courses.size - @places }

pub fn Catalog.course_of(self, code: Str) -> Course? { @courses.get(code) }

pub fn Catalog.key_of(self, code: Str) -> CourseKey {
  if @course_of(code) is some(course) { :numbered(course) } else { :unmentioned(code) }
}

// The permit, if any, under which the course would fill a place of the requirement with that index.
pub fn Catalog.permit_for(self, key: CourseKey, requirement: Size) -> Size? {
  claim every permit: Size? {
    @is_permit_for(permit, key, requirement) == (permit == result)
  }

  if key is :numbered(course) { @permits.get((course, requirement)) } else { none }
}

pub spec fn Catalog.is_permit_for(self, permit: Size?, key: CourseKey, requirement: Size) -> Bool {
  :numbered(course) = key else return permit is none
  permit == @permits.get((course, requirement))
}

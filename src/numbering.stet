// Gives each course a number, which all its equivalent codes share.

import graph { UnionFind }
import ./meaning { is_same_course, splits_no_list }
import ./source

// Stands for a course, and for all the codes that are equivalent to it.
pub type Course = Size

// Tells apart all the courses that a transcript may have, including those that have no number.
pub type CourseKey = numbered(Course) | unmentioned(code: Text)

// Codes share a number exactly when the catalog makes them one course. Every number is less than
// the size of the map, so that size is free for the next course.
pub spec fn is_numbering(written: source.Catalog, courses: Map<Text, Course>) -> Bool {
  splits_no_list(written, courses)
    and (every _, course in courses { course < courses.size })
    and every a, course in courses {
      every b, other in courses { course != other or is_same_course(written, a, b) }
    }
}

pub spec fn keeps_numbers(earlier: Map<Text, Course>, later: Map<Text, Course>) -> Bool {
  every code: Text {
    if earlier.has(code) { later.get(code) == earlier.get(code) }
  }
}

pub fn number_equivalents(written: source.Catalog) -> Map<Text, Course> {
  claim is_numbering(written, result)

  var classes = Classes { numbers: Map(), sets: UnionFind.new() }
  for index, codes in written.equivalents {
    for code in codes {
      invariant classes.joins_only_equivalents(written)
      invariant every earlier in written.equivalents[..index] { classes.joins_all(earlier) }

      classes.join(codes[0], code)
    }
  }

  classes.into_courses()
}

pub fn number_course(edit courses: Map<Text, Course>, code: Str) -> Course {
  unused_number = courses.size
  courses.get_or_insert(code, unused_number)
}

// Each code has its own number, and the numbers of codes that have been joined are in one set.
type Classes { numbers: Map<Text, Size>, sets: UnionFind }
  claim every at in 0..@numbers.size { @numbers.value_at(at) == at }
  claim every number: Size {
    if number < @numbers.size {
      0 <= @sets.smallest_in_set(number) < @numbers.size
    } else {
      @sets.smallest_in_set(number) == number
    }
  }

spec fn Classes.joins(self, a: Str, b: Str) -> Bool {
  a == b
    or (@numbers.get(a) is some(m)
      and @numbers.get(b) is some(n)
      and @sets.smallest_in_set(m) == @sets.smallest_in_set(n))
}

spec fn Classes.joins_all(self, codes: [source.Name]) -> Bool {
  every code in codes { @numbers.has(code) and @joins(codes[0], code) }
}

spec fn Classes.joins_only_equivalents(self, written: source.Catalog) -> Bool {
  every a: Text {
    every b: Text {
      if @joins(a, b) { is_same_course(written, a, b) }
    }
  }
}

fn Classes.add(edit self, code: Str) -> Size {
  claim @numbers.get(code) == result
  claim keeps_numbers(old @numbers, @numbers)
  claim every a: Text {
    every b: Text { @joins(a, b) == (old self).joins(a, b) }
  }

  number_course(edit @numbers, code)
}

fn Classes.join(edit self, first: Str, second: Str) {
  claim @numbers.has(second) and every code, _ in old @numbers { @numbers.has(code) }
  claim every a: Text {
    every b: Text {
      @joins(a, b)
        == ((old self).joins(a, b)
          or ((old self).joins(a, first) and (old self).joins(second, b))
          or ((old self).joins(a, second) and (old self).joins(first, b)))
    }
  }

  m = @add(first)
  n = @add(second)
  _ = @sets.union(m, n)
}

fn Classes.into_courses(self) -> Map<Text, Course> {
  claim result.size == @numbers.size
  claim every code: Text {
    if @numbers.get(code) is some(n) {
      result.get(code) is some(course) and course == @sets.smallest_in_set(n)
    } else {
      not result.has(code)
    }
  }

  roots = @sets.labels(@numbers.size)
  var courses = copy @numbers
  for _, edit course in courses { course = roots[course] }
  courses
}

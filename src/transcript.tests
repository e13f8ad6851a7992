test "every grade reads back from its mark" {
  grade = each(Grade.all)
  expect json.decode<Grade>(json.encode(grade)) == grade
}

test "only letters from A+ to D-, and P, are passing" {
  failing = Grade.all.filter(grade => not grade.is_passing())
  expect json.encode(failing) == `["F","NP","W","I","IP"]`
}

test "an unknown grade is refused" {
  expect json.decode<Attempt>(`{"course":"CS101","grade":"E"}`) fails json.Error {
    path: "grade",
    ..,
  }
}

test "a minimum has to be a passing letter" {
  expect Letter.of(:d_minus) is not none
  expect Letter.of(each(Grade.pass, Grade.f, Grade.withdrawn)) is none
}

test "a course's best attempt sorts first" {
  first = Attempt { course: "CS101", grade: :c }
  retake = Attempt { course: "CS101", grade: :a }
  expect in_standard_order([first, retake]) == [retake, first]
}

test "attempts that differ only in their approvals have one order" {
  plain = Attempt { course: "Q", grade: :b }
  arts = Attempt { ..plain, approved_for: "Arts" }
  core = Attempt { ..plain, approved_for: "Core" }
  expect in_standard_order([core, arts, plain]) == [plain, arts, core]
}

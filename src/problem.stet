// Why a catalog is refused, and the words that the registrar is given.

pub type Problem =
  | no_requirements
  | repeated_requirement(Text)
  | unknown_group(Text)
  | unknown_requirement(Text)
  | too_few_courses(Text)
  | overlapping_permits(code: Text, requirement: Text)
  | ambiguous_permit(requirements: List<Text>)
  | unlisted_permit_course(code: Text)
  | merged_courses(codes: List<Text>)

pub Problem is Shown {
  fn text(self) -> Text {
    match self {
      :no_requirements => "there are no requirements"
      :repeated_requirement(name) => "two requirements are named \"{name}\""
      :unknown_group(name) => "no group is named \"{name}\""
      :unknown_requirement(name) => "no requirement is named \"{name}\""
      :too_few_courses(name) => "there aren't enough courses for anyone to fill \"{name}\""
      :overlapping_permits(code, name) => "two permits let {code} double count for \"{name}\""
      :ambiguous_permit(names) =>
        "a permit names {quoted(names)}, but would count a course in only one of them: name just "
          + "one to count a course there and elsewhere too, or add \"only_one\": true"
      :unlisted_permit_course(code) =>
        "a permit is for \"{code}\", but no requirement that it names lists that course"
      :merged_courses(codes) =>
        "requirements list {quoted(codes)}, and the equivalents make them one course, but no "
          + "single list holds them all"
    }
  }
}

fn quoted(names: [Text]) -> Text { names.map(name => "\"{name}\"").join(" and ") }

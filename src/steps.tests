import ./fixtures { catalog_of, options_of, transcript_of, word_for }

// The permit's group has Y too, but Writing doesn't list it. No requirement lists Q.
fn small_degree() -> Catalog {
  catalog_of(`
    "groups": {"essays": ["Y", "Z"]},
    "equivalents": [["X", "NEW", "CC:1", "new"], ["Q", "R"]],
    "requirements": [
      {"name": "Arts", "places": 1, "courses": ["Y", "X", "W"]},
      {"name": "Writing", "places": 1, "courses": ["NEW", "Z"]}
    ],
    "double_counting": [{"groups": ["essays"], "requirements": ["Writing"]}]
    `)
}

fn ranking(transcript: Str, options: Options = Options {}) -> Text {
  possible_steps(small_degree(), transcript_of(transcript), options.in_standard_order())
    .map(step => "{step.kind} {word_for(step.attempt).replace(":A+", "")}")
    .join(", ")
}

test "a course with a permit comes first, and then the code decides" {
  expect ranking("") == "take Z, take W, take X, take Y"
}

test "a course that was passed comes after those that weren't" {
  expect ranking("W:P Z:D- CC:1:C:transfer Y:F") == "retake Y, retake Z, retake W, retake X"
  expect ranking("W:NP X:W") == "take Z, retake W, retake X, take Y"
}

test "unfinished attempts come first, at home before transfers, whether or not they're offered" {
  expect ranking("CC:1:IP:transfer Z:I Q:IP ART1:IP NEW:IP", options_of("W", wishes: "W"))
    == "finish NEW, finish Z, finish CC:1:transfer, take W"
}

test "wishes go by a course's first mention, under any code" {
  expect ranking("Y:A", options_of(wishes: "Y Q CC:1 W X Y")) == "retake Y, take X, take W, take Z"
}

test "an offered course has its first code in byte order" {
  expect ranking("", options_of("new X W R NEW ART1 W")) == "take NEW, take W"
}

test "an empty list offers nothing, even if it's wished for" {
  expect ranking("", options_of("", wishes: "X")) == ""
}

test "unfinished attempts that tie go by their approvals' bytes, with none first" {
  expect ranking(
    "W:I>arts W:I>Writing W:IP>Arts W:IP W:I:transfer Q:IP>Writing Q:IP>arts",
    options_of(""),
  )
    == "finish Q>Writing, finish W, finish W>Arts, finish W>Writing, finish W>arts, finish W:transfer"
}

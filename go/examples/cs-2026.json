{
  "degree": "BS Computer Science",
  "year": 2026,
  "min_transfer_grade": "C",
  "pass_counts_as": "C",
  "max_transfer_places": 2,
  "groups": {
    "electives": ["CS310", "CS320", "CS340", "STAT200"],
    "writing": ["ENG101", "PHIL220", "HIST150"]
  },
  "equivalents": [["CS101", "CC:COMP1"], ["ENG101", "CC:WRIT1"], ["ART110", "CC:ART1"]],
  "requirements": [
    {"name": "Core", "places": 3, "courses": ["CS101", "CS201", "CS250"], "min_grade": "C", "max_transfer_places": 1},
    {"name": "Mathematics", "places": 1, "courses": ["STAT200", "MATH140"]},
    {"name": "Electives", "places": 2, "groups": ["electives"]},
    {"name": "Humanities", "places": 2, "courses": ["PHIL220", "HIST150", "ART110", "MUS120"]},
    {"name": "Writing", "places": 2, "groups": ["writing"]}
  ],
  "double_counting": [{"groups": ["writing"], "requirements": ["Writing"]}]
}

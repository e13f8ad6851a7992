[
  {"course": "CC:COMP1", "grade": "A", "is_transfer": true, "term": "Spring 2024"},
  {"course": "CC:WRIT1", "grade": "B", "is_transfer": true, "term": "Spring 2024"},
  {"course": "CC:ART1", "grade": "B+", "is_transfer": true, "term": "Spring 2024"},
  {"course": "STAT200", "grade": "A-", "term": "Fall 2024"},
  {"course": "CS201", "grade": "F", "term": "Fall 2024"},
  {"course": "CS201", "grade": "B", "term": "Spring 2025"},
  {"course": "PHIL220", "grade": "P", "term": "Spring 2025"},
  {"course": "CS250", "grade": "D+", "term": "Fall 2025"},
  {"course": "MATH140", "grade": "C+", "term": "Spring 2026"},
  {"course": "CS310", "grade": "B-", "term": "Fall 2026"}
]

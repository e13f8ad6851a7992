[
  {"course": "ROME:SEM1", "grade": "B", "is_transfer": true, "approved_for": "Humanities"},
  {"course": "PHIL220", "grade": "A"},
  {"course": "DATA300", "grade": "IP", "approved_for": "Mathematics"}
]

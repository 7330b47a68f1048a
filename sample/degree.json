{
  "name": "BS Computer Science",
  "credits": 60,
  "requirements": [
    {"name": "Core",
     "courses": ["CS 101", "CS 102", "CS 201", "CS 230", "CS 301", "CS 350", "CS 490", "MATH 210"]},
    {"name": "Systems", "choose": 1, "courses": ["CS 330", "CS 340"]},
    {"name": "CS electives", "choose": 2, "courses": ["CS 3*"]},
    {"name": "Mathematics", "choose": 2, "courses": ["MATH *", "STAT 200", "PHIL 150"]},
    {"name": "Composition", "choose": 1, "courses": ["ENG 101"]},
    {"name": "Humanities", "choose": 2, "courses": ["PHIL *", "HIST *", "ART *"]},
    {"name": "Writing intensive", "choose": 2, "shares": true,
     "courses": ["ENG 210", "PHIL 210", "CS 490"]}
  ]
}

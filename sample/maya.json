{
  "student": "Maya Okafor",
  "limits": {"spring": 8, "summer": 8, "fall": 8},
  "entries": [
    {"course": "CS 101", "term": "Spring 2027"},
    {"course": "MATH 110", "term": "Spring 2027"},
    {"course": "ENG 101", "term": "Summer 2027"},
    {"course": "STAT 200", "term": "Summer 2027"},
    {"course": "CS 102", "term": "Fall 2027"},
    {"course": "MATH 210", "term": "Fall 2027"},
    {"course": "CS 201", "term": "Spring 2028"},
    {"course": "ENG 210", "term": "Spring 2028"},
    {"course": "CS 320", "term": "Summer 2028"},
    {"course": "PHIL 210", "term": "Summer 2028"},
    {"course": "CS 230", "term": "Fall 2028"},
    {"course": "CS 350", "term": "Fall 2028"},
    {"course": "CS 301", "term": "Spring 2029"},
    {"course": "CS 330", "term": "Spring 2029"},
    {"course": "ART 105", "term": "Summer 2029"},
    {"course": "CS 370", "term": "Fall 2029"},
    {"course": "CS 490", "term": "Spring 2030"}
  ]
}

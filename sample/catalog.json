{
  "courses": [
    {"code": "CS 101", "title": "Introduction to Programming", "credits": 4,
     "offered": ["spring", "summer", "fall"]},
    {"code": "CS 102", "title": "Object-Oriented Design", "credits": 4,
     "offered": ["spring", "fall"], "prerequisites": ["CS 101"]},
    {"code": "CS 201", "title": "Data Structures", "credits": 4,
     "offered": ["spring", "fall"], "prerequisites": ["CS 102"]},
    {"code": "CS 230", "title": "Computer Systems", "credits": 4,
     "offered": ["fall"], "prerequisites": ["CS 102"]},
    {"code": "CS 301", "title": "Algorithms", "credits": 4,
     "offered": ["spring"], "prerequisites": ["CS 201", "MATH 210"]},
    {"code": "CS 320", "title": "Databases", "credits": 4,
     "offered": ["spring", "summer"], "prerequisites": ["CS 201"]},
    {"code": "CS 330", "title": "Operating Systems", "credits": 4,
     "offered": ["spring"], "prerequisites": ["CS 201", "CS 230"]},
    {"code": "CS 340", "title": "Computer Networks", "credits": 4,
     "offered": ["fall"], "prerequisites": ["CS 230"]},
    {"code": "CS 350", "title": "Software Engineering", "credits": 4,
     "offered": ["fall"], "prerequisites": ["CS 201"]},
    {"code": "CS 370", "title": "Machine Learning", "credits": 4,
     "offered": ["fall"], "prerequisites": ["CS 301", "STAT 200 or MATH 220"]},
    {"code": "CS 490", "title": "Capstone Project", "credits": 4,
     "offered": ["spring"], "prerequisites": ["CS 301", "CS 350"]},
    {"code": "MATH 110", "title": "College Algebra", "credits": 3,
     "offered": ["spring", "summer", "fall"]},
    {"code": "MATH 120", "title": "Calculus", "credits": 4,
     "offered": ["spring", "fall"]},
    {"code": "MATH 210", "title": "Discrete Mathematics", "credits": 3,
     "offered": ["fall"], "prerequisites": ["MATH 110 or MATH 120"]},
    {"code": "MATH 220", "title": "Linear Algebra", "credits": 3,
     "offered": ["spring"], "prerequisites": ["MATH 120"]},
    {"code": "STAT 200", "title": "Statistics", "credits": 3,
     "offered": ["spring", "summer", "fall"], "prerequisites": ["MATH 110 or MATH 120"]},
    {"code": "ENG 101", "title": "Composition", "credits": 3,
     "offered": ["spring", "summer", "fall"]},
    {"code": "ENG 210", "title": "Technical Writing", "credits": 3,
     "offered": ["spring", "summer"], "prerequisites": ["ENG 101"]},
    {"code": "PHIL 210", "title": "Ethics and Technology", "credits": 3,
     "offered": ["summer", "fall"], "prerequisites": ["ENG 101"]},
    {"code": "PHIL 150", "title": "Logic", "credits": 3,
     "offered": ["spring"]},
    {"code": "HIST 120", "title": "World History", "credits": 3,
     "offered": ["spring", "summer", "fall"]},
    {"code": "ART 105", "title": "Visual Design", "credits": 3,
     "offered": ["summer", "fall"]}
  ]
}

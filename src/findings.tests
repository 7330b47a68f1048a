import ./fixtures { audit_of, plan_of, plan_with_spare, sample_degree, term, usual_date }

fn last_effect(rows: [Str]) -> Text {
  current = plan_of(rows)
  effect(current.entries[current.entries.size - 1], audit_of(current), usual_date).text
}

test "an entry says what it counts toward, or why it doesn't" {
  expect last_effect(["Fall 2027: PHIL 210 waived"])
    == "Counts toward Humanities and Writing intensive."
  expect last_effect([
    "Summer 2027: ART 105, HIST 120",
    "Fall 2027: MATH 120, MATH 110",
    "Spring 2028: PHIL 150",
  ]) == "Counts toward total credits only."
  expect last_effect(["Spring 2027: CS 370"])
    == "Runs only in fall. Needs CS 301 first. Needs STAT 200 or MATH 220 first."
  expect last_effect(["Spring 2027: CS 101", "Fall 2027: CS 101"])
    == "Repeats Spring 2027, so it earns no credit."
}

test "a workload is a warning only above its limit" {
  current = plan_of(["Spring 2027: CS 101, MATH 120", "Fall 2027: ART 105, ENG 101, HIST 120"])
  expect workload(term("Spring 2027"), current).tone == :neutral
  expect workload(term("Fall 2027"), current)
    == Finding { tone: :warning, text: "Fall 2027 has 9 credits, over the limit of 8." }
}

test "a reassignment is named" {
  rows = ["Spring 2027: PHIL 150, MATH 110", "Fall 2027: MATH 120"]
  found = reassignments(audit_of(plan_of(rows[..1])), audit_of(plan_of(rows)))
  expect found.map(each => each.text) == ["PHIL 150 then counts toward Humanities."]
}

test "only a plan with no gaps has a graduation" {
  expect outlook(audit_of(plan_with_spare())).text == "Graduates in Spring 2030"
  expect outlook(audit_of(Plan {})).text == "No graduation yet: 15 gaps"
}

test "a term off isn't blamed for having no room" {
  var revised = plan_of(["Summer 2027: off", "Fall 2027: CS 101"])
  revised.limits.summer = 0
  expect move_remark(revised, revised.entries[0], term("Spring 2027"), usual_date) == ""
}

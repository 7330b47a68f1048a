// The plan as plain text, with its setbacks and its remaining gaps.
import time
import unicode
import ./audit { Audit, Progress }
import ./calendar { Term }
import ./catalog { Catalog }
import ./degree { Degree }
import ./findings
import ./plan { Entry, Plan }

// A free elective would otherwise list the whole catalog.
const max_suggestions = 8

pub fn text(current: Plan, courses: Catalog, goal: Degree, today: time.Date) -> Text {
  result = Audit.new(current.entries, goal)
  entries = current.entries.sorted_by(entry => entry.term.number)
  credits = "{result.transcript.credits()} of {goal.credits} credits completed or planned"
  "{findings.title(current, goal)}\n{findings.outlook(result).text}, with {credits}.\n"
    + assumed_line(result.transcript.assumed_passed(today).size)
    + section("COURSES", course_lines(entries, current, result, today))
    + section("FAILED COURSES", setback_lines(entries, courses))
    + section("PROBLEMS", problem_lines(entries, current, result, today))
    + section("REQUIREMENTS", requirement_lines(result))
    + section("REMAINING GAPS", gap_lines(result, courses))
}

fn assumed_line(count: Int) -> Text {
  if count == 0 { "" } else { "{findings.assumed_count(count)}\n" }
}

fn section(heading: Str, lines: [Text]) -> Text {
  if lines.is_empty() { "" } else { "\n{heading}\n{lines.join("\n")}\n" }
}

fn aligned(rows: [List<Text>], alignments: [unicode.Align]) -> List<Text> {
  unicode.format_table(rows, alignments).lines().map(line => Text(line))
}

fn course_lines(entries: [Entry], current: Plan, result: Audit, today: time.Date) -> List<Text> {
  var rows = List<(Term, List<Text>)>()
  for term in current.terms_off { rows.push((term, ["{term}", "Term off"])) }
  for at, entry in entries {
    is_first = at == 0 or entries[at - 1].term != entry.term
    course = entry.course
    term = if is_first { "{entry.term}" } else { "" }
    said = findings.remark(entry, result, today)
    rows.push((entry.term, [term, course.code, course.title, "{course.credits}", said]))
  }

  aligned(rows.sorted_by(row => row.0.number).map(row => row.1), [:left, :left, :left, :right])
}

fn setback_lines(entries: [Entry], courses: Catalog) -> List<Text> {
  var lines = List<Text>()
  for entry in entries {
    setback = entry.setback else continue
    lines.push("When {entry.course.code} was failed in {entry.term}:")
    lines.push("  {setback.describe(courses.seasons)}")
  }

  lines
}

fn problem_lines(entries: [Entry], current: Plan, result: Audit, today: time.Date) -> List<Text> {
  blocked = entries.filter(entry => result.transcript.standing(entry, today) is :blocked(_))
  terms = Set.of(entries.map(entry => entry.term)).keys()
  too_heavy = terms.filter(term => current.workload(term).is_too_heavy())
  blocked.map(
    entry => "{entry.course.code} in {entry.term}: {findings.effect(entry, result, today).text}"
  ) + too_heavy.map(term => findings.workload(term, current).text)
}

fn requirement_lines(result: Audit) -> List<Text> {
  var rows = List<List<Text>>()
  for each in result.progress {
    codes = each.courses.map(entry => entry.course.code).join(", ")
    rows.push([each.requirement.name, "{each.courses.size}/{each.requirement.needed}", codes])
  }

  aligned(rows, [:left, :right])
}

fn gap_lines(result: Audit, courses: Catalog) -> List<Text> {
  if result.gap_count() == 0 { return ["None."] }

  var lines = List<Text>()
  for each in result.progress {
    if each.is_filled() { continue }
    short = each.requirement.needed - each.courses.size
    lines.push("{each.requirement.name} needs {short.with_noun("more course", "more courses")}.")
    for line in suggestions(each, result, courses) { lines.push("  {line}") }
  }

  if result.credits_short() > 0 {
    lines.push(
      "The degree needs {result.credits_short().with_noun("more credit", "more credits")}."
    )
  }

  lines
}

// Lists the courses that would fill a gap, with the seasons that they run in, and then those that
// would fit but are in use elsewhere.
fn suggestions(gap: Progress, result: Audit, courses: Catalog) -> List<Text> {
  options = courses.courses.filter(course => gap.requirement.options.has(course.code))
  unused = options.filter(course => not result.transcript.earned.has(course.code))
  var lines = unused.first_items(max_suggestions).map(course => {
    "{course.code} {course.title} runs in {calendar.describe(course.offered)}."
  })

  if unused.size > max_suggestions {
    lines.push("The catalog has {unused.size - max_suggestions} more.")
  }

  for course in options {
    uses = result.uses_of(course.code)
    if not uses.is_empty() and not gap.courses.any(entry => entry.course.code == course.code) {
      lines.push("{course.code} would fit, but counts toward {uses.join(" and ")}.")
    }
  }

  lines
}

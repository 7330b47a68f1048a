// A plan as it's saved. It names courses by their codes, so it follows the catalog as that changes.
import json { Json }
import ./calendar { Term }
import ./catalog { Catalog }
import ./input { Invalid, Name }
import ./outlook { Shift }
import ./plan { Entry, Limits, Plan, Status }

data PlanFile { student: Name?, limits: Limits, entries: List<Row>, terms_off: List<Term> = [] }

// A plan with no terms off is saved without that field, so older versions can still open it.
PlanFile is Json {
  is_saved = true
  omits_defaults = true
}

data Row {
  course: Text,
  term: Term,
  status: Status = :planned,
  waived: Bool = false,
  setback: Shift? = none,
}

pub fn read(source: [u8], courses: Catalog) -> Plan {
  claim if succeeds { plan.is_sound(result) }

  file = input.decode<PlanFile>(source)
  var loaded = Plan {
    student: file.student,
    limits: file.limits,
    terms_off: Set.of(file.terms_off),
  }

  for row in file.entries {
    course = courses.find(row.course)
      else fail Invalid { reason: "{row.course} isn't in the catalog" }
    entry = Entry {
      course,
      term: row.term,
      status: row.status,
      is_waived: row.waived,
      setback: if row.status is :failed { row.setback } else { none },
    }

    loaded.add(entry) catch e { fail Invalid { reason: "{e}" } }
  }

  loaded
}

pub fn write(saved: Plan) -> Text {
  entries = saved.entries.map(entry => Row {
    course: entry.course.code,
    term: entry.term,
    status: entry.status,
    waived: entry.is_waived,
    setback: entry.setback,
  })

  terms_off = saved.terms_off.keys().sorted()
  file = PlanFile { student: saved.student, limits: saved.limits, entries, terms_off }
  json.pretty(json.encode(file)) + "\n"
}

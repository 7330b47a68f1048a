import ./fixtures { certificate, sample_catalog, sample_degree }

fn requirements(listings: Str) -> List<Requirement> { certificate(12, listings).requirements }

test "the sample is read" {
  sample = sample_degree()
  expect sample.credits == 60 and sample.requirements.size == 14
  expect sample.requirements.filter(each => each.shares).map(each => each.name)
    == ["Writing intensive"]
}

test "a star stands for the rest of a code, and a course that's named twice counts once" {
  expect requirements(`{"name": "Math", "choose": 2, "courses": ["math 1*", "math120", "STAT *"]}`)
    == [
      Requirement {
        name: "Math",
        needed: 2,
        options: Set.of(["MATH 110", "MATH 120", "STAT 200"]),
      },
    ]
  expect requirements(`{"name": "Free", "choose": 2, "courses": ["*"]}`)[0].options.size == 22
}

test "where every course is needed, each is a requirement of its own" {
  choice = each("", `"choose": 2,`)
  expect requirements(`{"name": "Core", ` + choice + `"courses": ["CS 101", "CS 102"]}`) == [
    Requirement { name: "Core CS 101", needed: 1, options: Set.of(["CS 101"]) },
    Requirement { name: "Core CS 102", needed: 1, options: Set.of(["CS 102"]) },
  ]
}

test "a star matches only the start of a code" {
  expect refusal(`{"name": "A", "courses": ["S 1*"]}`) == "A names S 1*, which isn't in the catalog"
}

test "a list in which every course is needed may share them all" {
  listed = requirements(`{"name": "A", "shares": true, "courses": ["CS 101", "CS 102"]}`)
  expect listed.map(each => each.shares) == [true, true]
}

fn refusal(listings: Str) -> Text {
  _ = requirements(listings) catch e { return e.reason }
  "accepted"
}

test "a requirement that makes no sense is refused" {
  expect refusal(`{"name": "A", "courses": []}`) == "A names no courses"
  expect refusal(`{"name": "A", "courses": ["CS 9"]}`) == "A names CS 9, which isn't in the catalog"
  expect refusal(`{"name": "A", "courses": ["C *"]}`) == "A names C *, which isn't in the catalog"
  expect refusal(`{"name": "A", "choose": 3, "courses": ["ENG *"]}`)
    == "A needs 3 courses, but names only 2"
  expect refusal(`{"name": "A", "choose": 0, "courses": ["ENG *"]}`).contains("choose")
  expect refusal(`{"name": "A", "courses": ["CS 101"]}, {"name": "a", "courses": ["CS 102"]}`)
    == "a is listed twice"
}

test "a degree that asks for nothing is refused, since it would have no last term" {
  expect read(`{"name": "BA", "credits": 0, "requirements": []}`, sample_catalog()) fails Invalid {
    reason: "a degree needs at least one credit",
  }
}

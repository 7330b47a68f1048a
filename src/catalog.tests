const sample: [u8] = embed "../sample/catalog.json"

fn listing(code: Str, prerequisites: Str = "", offered: Str = `"fall"`) -> Text {
  "\{\"code\": \"{code}\", \"title\": \"A course\", \"credits\": 3, \"offered\": [{offered}], "
    + "\"prerequisites\": [{prerequisites}]}"
}

fn file_of(listings: [Text]) -> Text { "\{\"courses\": [{listings.join(",")}]}" }

fn refusal(source: Str) -> Text {
  _ = read(source) catch e { return e.reason }
  "accepted"
}

test "the sample is read, with its seasons and prerequisites" {
  catalog = read(sample)
  expect catalog.seasons == [:spring, :summer, :fall]
  course = catalog.find("cs370") else panic("it's in the sample")
  expect course.code == "CS 370" and course.credits == 4 and course.offered == [:fall]
  expect course.prerequisites.map(each => "{each}") == ["CS 301", "STAT 200 or MATH 220"]
  expect catalog.find("CS 37") is none
}

test "any one option meets a prerequisite, and every prerequisite is needed" {
  course = read(sample).find("CS 370") else panic("it's in the sample")
  expect course.missing_prerequisites(Set.of(["CS 301", "MATH 220"])).is_empty()
  expect course.missing_prerequisites(Set.of(["STAT 200", "MATH 220"]))
    == [Prerequisite { options: ["CS 301"] }]
}

test "a prerequisite is spelled as its listing is" {
  catalog = read(file_of([listing("B 2", `"a1"`), listing("A 1")]))
  expect catalog.courses[0].prerequisites == [Prerequisite { options: ["A 1"] }]
}

test "a catalog that contradicts itself is refused" {
  expect refusal(file_of([])) == "there are no courses"
  expect refusal(file_of([listing("A 1"), listing("a1")])) == "a1 is listed twice"
  expect refusal(file_of([listing("A", `"B"`)])) == "A needs B, which isn't listed"
  expect refusal(file_of([listing("A", `"B"`), listing("B", `"A"`)]))
    == "the prerequisites of A go in a circle"
}

test "a circle with a way in is accepted" {
  expect refusal(file_of([listing("A", `"B"`), listing("B", `"A or C"`), listing("C")]))
    == "accepted"
}

test "a slip in the file is refused, and not skipped" {
  valid = file_of([listing("A")])
  expect refusal(valid.replace("prerequisites", "prerequisite")).contains("prerequisite")
  expect refusal(valid.replace("3", "-3")).contains("credits")
  expect refusal(valid.replace("fall", "autumn")).contains("offered")
  expect refusal(valid.replace("A course", `\u001b[2J`)).contains("one line of text")
  expect refusal(file_of([listing("A", offered: "")])).contains("at least one season")
}

test "a search puts the exact code first, and titles last" {
  catalog = read(file_of([listing("B 1"), listing("A 10"), listing("A 1")]))
  expect catalog.search("a1").map(course => course.code) == ["A 1", "A 10"]
  expect catalog.search("a").map(course => course.code) == ["A 10", "A 1", "B 1"]
  expect catalog.search("z").is_empty() and catalog.search("").size == 3
}

import random
import ./fixtures { Mix, random_requirements }

fn requirement(needed: CourseCount, options: Str, shares: Bool = false) -> Requirement {
  Requirement {
    name: options,
    needed,
    options: Set.of(options.words().map(word => Text(word))),
    shares,
  }
}

fn owners(codes: Str, requirements: [Requirement]) -> List<Size?> {
  list = codes.words().map(word => Text(word))
  assigned = assign(list, requirements)
  list.map(code => assigned.get(code))
}

test "a course is reassigned when that fills another requirement" {
  requirements = [requirement(1, "a b"), requirement(1, "a c d")]
  expect owners("a", requirements) == [0]
  expect owners("a b", requirements) == [1, 0]
}

test "one whole requirement beats two halves" {
  expect owners("a b", [requirement(2, "a x y"), requirement(2, "a b y z")]) == [1, 1]
}

test "a requirement is left unfilled if that fills two others" {
  requirements = [requirement(2, "b c x"), requirement(2, "a b x y"), requirement(2, "c d x y")]
  expect owners("a b c d", requirements) == [1, 1, 2, 2]
}

test "a course goes where it's hardest to replace" {
  expect owners("a", [requirement(1, "a b c"), requirement(1, "a")]) == [1]
}

test "the earliest courses are used" {
  expect owners("a b c d", [requirement(1, "a d"), requirement(1, "a b c")]) == [0, 1, none, none]
}

test "a requirement that shares takes nothing from the others" {
  expect owners("a", [requirement(1, "a", shares: true), requirement(2, "a b c")]) == [1]
}

// How many requirements are filled, and then how many courses are of use.
fn score(counts: [Int], requirements: [Requirement]) -> (Int, Int) {
  var filled = 0
  for index, count in counts {
    if count == requirements[index].needed { filled += 1 }
  }

  (filled, counts.sum())
}

// The model tries every place for every course.
fn best_score(codes: [Text], requirements: [Requirement], edit counts: List<Int>) -> (Int, Int) {
  if codes.is_empty() { return score(counts, requirements) }
  var best = best_score(codes[1..], requirements, edit counts)
  for index, each in requirements {
    if each.options.has(codes[0]) and counts[index] < each.needed {
      counts[index] += 1
      found = best_score(codes[1..], requirements, edit counts)
      if found > best { best = found }
      counts[index] -= 1
    }
  }

  best
}

test "no other assignment fills more requirements, or uses more courses" (seed: u64) {
  var rng = random.new(seed)
  codes = List.filled_by(rng.below(9), number => "c{number}")
  mix = Mix { most: 6, needed: [1, 2, 2, 2, 3, 4], accepts: 2.0 / 5.0, shares: 0.0 }
  requirements = random_requirements(edit rng, codes, mix)

  var counts = List.filled(requirements.size, 0)
  expected = best_score(codes, requirements, edit counts)
  for code, index in assign(codes, requirements) {
    counts[index] += 1
    expect requirements[index].options.has(code) and counts[index] <= requirements[index].needed
  }

  expect score(counts, requirements) == expected
}

test "many separate conflicts don't multiply the search" {
  var codes = List<Text>(), requirements = List<Requirement>()
  for n in 0..40 {
    codes += ["a{n}", "b{n}", "c{n}"]
    requirements += [
      requirement(2, "a{n} b{n}"),
      requirement(2, "b{n} c{n}"),
      requirement(2, "c{n} a{n}"),
    ]
  }

  var counts = List.filled(requirements.size, 0)
  for _, index in assign(codes, requirements) { counts[index] += 1 }
  expect score(counts, requirements) == (40, 120)
}

// What a degree asks for: some requirements, and a total of credits.
import json { Json }
import unicode
import ./catalog { Catalog, Credits }
import ./input { Invalid, Name }

pub type CourseCount = Size where it >= 1

// It's filled by `needed` different courses whose codes are among the `options`.
pub data Requirement {
  name: Text,
  needed: CourseCount,
  options: Set<Text>,
  // The courses that fill it may fill another requirement as well.
  shares: Bool = false,
}

type TotalCredits = Credits where it >= 1

pub data Degree { name: Text, credits: TotalCredits, requirements: List<Requirement> }

data DegreeFile is Json { name: Name, credits: Credits, requirements: List<Listing> }

data Listing { name: Name, courses: List<Name>, choose: CourseCount?, shares: Bool = false }

pub fn read(source: [u8], courses: Catalog) -> Degree {
  file = input.decode<DegreeFile>(source)
  credits = TotalCredits.of(file.credits)
    else fail Invalid { reason: "a degree needs at least one credit" }

  var names = Set<Text>()
  for listing in file.requirements {
    if not names.add(unicode.name_key(listing.name)) {
      fail Invalid { reason: "{listing.name} is listed twice" }
    }
  }

  requirements = file.requirements.flat_map(listing => resolve(listing, courses))
  Degree { name: file.name, credits, requirements }
}

// Where every course is needed, each is a requirement of its own. As one requirement, a core that's
// half done would count as unfilled, and would lose its courses to any elective that they'd fill.
fn resolve(listing: Listing, courses: Catalog) -> List<Requirement> {
  var options = Set<Text>()
  for pattern in listing.courses {
    codes = matching_codes(pattern, courses)
    if codes.is_empty() {
      fail Invalid { reason: "{listing.name} names {pattern}, which isn't in the catalog" }
    }

    options.extend(codes)
  }

  if options.is_empty() { fail Invalid { reason: "{listing.name} names no courses" } }
  needed = listing.choose else options.size
  if needed > options.size {
    fail Invalid { reason: "{listing.name} needs {needed} courses, but names only {options.size}" }
  }

  if needed < options.size or needed == 1 {
    return [Requirement { name: listing.name, needed, options, shares: listing.shares }]
  }

  options.map(code => Requirement {
    name: "{listing.name} {code}",
    needed: 1,
    options: Set.of([code]),
    shares: listing.shares,
  })
}

// A pattern is a code, or the start of one and a star. A space before the star counts, so that
// "CS *" leaves out CSE 101.
fn matching_codes(pattern: Str, courses: Catalog) -> List<Text> {
  if pattern.strip_suffix("*") is some(start) {
    codes = courses.courses.map(course => course.code)
    return codes.filter(code => unicode.lower(code).starts_with(unicode.lower(start)))
  }

  if courses.find(pattern) is some(course) { [course.code] } else { [] }
}

// The university's courses: when each one runs, and what has to come before it.
import json { Json }
import unicode
import ./calendar { Season, Seasons }
import ./input { Invalid, Name }

pub type Credits = Int where 0 <= it <= 999

// The codes of some courses, any one of which meets the prerequisite.
pub data Prerequisite { options: List<Text> }

pub Prerequisite is Shown {
  fn text(self) -> Text { @options.join(" or ") }
}

pub data Course {
  code: Text,
  title: Text,
  credits: Credits,
  offered: Seasons,
  prerequisites: List<Prerequisite> = [],
}

pub type Catalog {
  pub readonly courses: List<Frozen<Course>>,
  // The seasons in which anything is offered.
  pub readonly seasons: Seasons,
  positions: Map<Text, Size>,
}

data CatalogFile is Json { courses: List<Listing> }

data Listing {
  code: Name,
  title: Name,
  credits: Credits,
  offered: Seasons,
  prerequisites: List<Name> = [],
}

// Codes are compared without their case or spaces, so that cs101 finds CS 101.
fn search_key(text: Str) -> Text { unicode.name_key(text).replace(" ", "") }

pub fn read(source: [u8]) -> Catalog {
  listings = input.decode<CatalogFile>(source).courses
  if listings.is_empty() { fail Invalid { reason: "there are no courses" } }

  var positions = Map<Text, Size>()
  for position, listing in listings {
    key = search_key(listing.code)
    if positions.has(key) { fail Invalid { reason: "{listing.code} is listed twice" } }
    positions[key] = position
  }

  courses = listings.map(listing => Frozen.of(resolve(listing, listings, positions)))
  check_reachable(courses)
  seasons = Season.all.filter(season => courses.any(course => course.offered.has(season)))
  Catalog { courses, seasons, positions }
}

// Spells each prerequisite as its own listing does, so that codes can be compared with `==`.
fn resolve(listing: Listing, listings: [Listing], positions: Map<Text, Size>) -> Course {
  prerequisites = listing.prerequisites.map(written => Prerequisite {
    options: written.split_text(" or ").map(code => {
      position = positions.get(search_key(code))
        else fail Invalid { reason: "{listing.code} needs {code}, which isn't listed" }
      Text(listings[position].code)
    }),
  })

  Course {
    code: listing.code,
    title: listing.title,
    credits: listing.credits,
    offered: listing.offered,
    prerequisites,
  }
}

// Refuses a catalog with a course that nobody could ever take. A circle of prerequisites is fine
// if one of its alternatives leads in from outside.
fn check_reachable(courses: [Frozen<Course>]) {
  var reached = Set<Text>(), waiting = copy courses
  while not waiting.is_empty() {
    count = waiting.size
    for course in waiting {
      if course.missing_prerequisites(reached).is_empty() { reached.add(course.code) }
    }

    waiting.retain(course => not reached.has(course.code))
    if waiting.size == count {
      fail Invalid { reason: "the prerequisites of {waiting[0].code} go in a circle" }
    }
  }
}

fn Prerequisite.is_met(self, taken: Set<Text>) -> Bool { @options.any(code => taken.has(code)) }

fn Course.missing_prerequisites(self, taken: Set<Text>) -> List<Prerequisite> {
  @prerequisites.filter(prerequisite => not prerequisite.is_met(taken))
}

pub fn Catalog.find(self, code: Str) -> Frozen<Course>? {
  @courses[try @positions.get(search_key(code))]
}

// Lists the courses that someone may mean by what they've typed so far: the one with that code,
// then those whose codes begin with it, and then those that have it in their titles.
pub fn Catalog.search(self, typed: Str) -> List<Frozen<Course>> {
  key = search_key(typed)
  by_code = @courses.filter(course => search_key(course.code).starts_with(key))
  by_title = @courses.filter(course => {
    search_key(course.title).contains(key) and not search_key(course.code).starts_with(key)
  })

  by_code.sorted_by(course => search_key(course.code) != key) + by_title
}

// Why the search's shortcuts never miss the best choice of demands to fill.
part of assignment

spec fn is_ascending(indexes: [Size], end: Int) -> Bool {
  every at, index in indexes {
    index < end and every earlier in 0..at { indexes[earlier] < index }
  }
}

spec fn compete(first: Demand, second: Demand) -> Bool {
  any course in first.candidates { second.candidates.has(course) }
}

spec fn is_separate(group: [Size], demands: [Demand]) -> Bool {
  every index, first in demands {
    every other, second in demands {
      if compete(first, second) { group.has(index) == group.has(other) }
    }
  }
}

spec fn are_joined(demands: [Demand], course_count: Size, sets: graph.UnionFind) -> Bool {
  every index, demand in demands {
    every course in demand.candidates {
      sets.smallest_in_set(course) == sets.smallest_in_set(course_count + index)
    }
  }
}

spec fn share_roots(demands: [Demand], roots: [Int]) -> Bool {
  roots.size == demands.size and every index, first in demands {
    every other, second in demands {
      if compete(first, second) { roots[index] == roots[other] }
    }
  }
}

// Finds the records that can't both be true. They're only reported, since nobody but the manager
// can know which one is wrong.
import ./span { Span }
import ./stay { Mooring }

pub data Clash { first: Mooring, second: Mooring }

pub fn Clash.during(self) -> Span { @first.during.within(@second.during) }

pub table Kind | title: Str {
  two_boats    | "Two boats in one place"
  one_boat     | "One boat in two places"
}

pub fn Clash.kind(self) -> Kind {
  // Nobody is sent to look for a second boat that isn't there, and no second boat is hidden.
  claim if contradict(@first, @second) {
    match result {
      :two_boats => @first.boat != @second.boat
        and @first.row == @second.row
        and @first.along.overlaps(@second.along)
      :one_boat => @first.boat == @second.boat
    }
  }

  if @first.boat == @second.boat { :one_boat } else { :two_boats }
}

// The length of quay that both lines claim, or else both of their places.
pub fn Clash.disputed(self) -> List<Span> {
  if have_one_place(@first, @second) {
    [@first.along.within(@second.along)]
  } else {
    [@first.along, @second.along]
  }
}

pub fn have_one_place(a: Mooring, b: Mooring) -> Bool {
  a.row == b.row and a.along.overlaps(b.along)
}

spec fn is_at(mooring: Mooring, row: Int, point: Int, minute: Int) -> Bool {
  mooring.row == row
    and mooring.along.from <= point < mooring.along.to
    and mooring.during.from <= minute < mooring.during.to
}

pub spec fn contradict(a: Mooring, b: Mooring) -> Bool {
  at_one_time = max(a.during.from, b.during.from) < min(a.during.to, b.during.to)
  in_one_place = a.row == b.row and max(a.along.from, b.along.from) < min(a.along.to, b.along.to)
  at_one_time and (in_one_place or a.boat == b.boat)
}

pub spec fn clashing_pairs(wharf: [Mooring]) -> Int {
  second = wharf.last() else return 0
  earlier = wharf[..wharf.size - 1]
  clashing_pairs(earlier) + earlier.count(first => contradict(first, second))
}

// No line clashes with itself, and no two lines are listed twice, in either order.
pub spec fn are_listed_once(clashes: [Clash]) -> Bool {
  (every clash in clashes { clash.first.line != clash.second.line })
    and clashes.all_distinct(
      it => (min(it.first.line, it.second.line), max(it.first.line, it.second.line))
    )
}

// Every pair that can't both be true is listed, just once, and nothing else is.
pub spec fn are_the_clashes(clashes: [Clash], wharf: [Mooring]) -> Bool {
  none_is_missed = every j, second in wharf {
    every first in wharf[..j] {
      if contradict(first, second) { clashes.has(Clash { first, second }) }
    }
  }

  each_is_real = every clash in clashes {
    contradict(clash.first, clash.second) and wharf.has(clash.first) and wharf.has(clash.second)
  }

  none_is_missed
    and each_is_real
    and clashes.size == clashing_pairs(wharf)
    and if wharf.all_distinct(mooring => mooring.line) { are_listed_once(clashes) }
}

pub fn find_clashes(wharf: [Mooring]) -> List<Clash> {
  claim are_the_clashes(result, wharf)

  spec has_distinct_lines = wharf.all_distinct(mooring => mooring.line)
  var clashes = List<Clash>()
  for j, second in wharf {
    // The clashes so far are all between earlier moorings, so any with this one are new.
    invariant every clash in clashes {
      wharf[..j].has(clash.first) and wharf[..j].has(clash.second)
    }

    prove if has_distinct_lines {
      every seen in wharf[..j] { seen.line != second.line }
    }

    for i, first in wharf[..j] {
      invariant if has_distinct_lines { are_listed_once(clashes) }
      invariant every clash in clashes {
        (wharf[..j].has(clash.first) and wharf[..j].has(clash.second))
          or (wharf[..i].has(clash.first) and clash.second == second)
      }

      prove if has_distinct_lines {
        every seen in wharf[..i] { seen.line != first.line }
      }

      if not first.during.overlaps(second.during) { continue }
      if have_one_place(first, second) or first.boat == second.boat {
        clashes.push(Clash { first, second })
      }
    }
  }

  clashes
}

pub proof fn clashes_may_be_reordered(clashes: [Clash], reordered: [Clash], wharf: [Mooring]) {
  require are_the_clashes(clashes, wharf) and is_permutation(reordered, clashes)
  claim are_the_clashes(reordered, wharf)
}

// If nothing is flagged, then no spot on the water ever has two boats on it.
pub proof fn no_clash_is_hidden(
  wharf: [Mooring],
  i: Int,
  j: Int,
  row: Int,
  point: Int,
  minute: Int,
) {
  require 0 <= i < j < wharf.size
  require is_at(wharf[i], row, point, minute) and is_at(wharf[j], row, point, minute)
  claim not find_clashes(wharf).is_empty()
}

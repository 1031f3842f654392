// The lemmas behind the claims on find_doubts.
part of doubts

// There's one for each of her moorings, in the same order.
spec fn are_her_lines(hers: [Entry], stay: Stay) -> Bool {
  hers.size == stay.moorings.size
    and every i, own in stay.moorings { hers[i].line == own.line and hers[i].at == own.during.from }
}

proof fn other_lines_dont_matter(
  hers: [Entry],
  stay: Stay,
  entries: [Entry],
  nameless: [UnreadArrival],
  cut_off: Int?,
) {
  require are_her_lines(hers, stay) and entries.all_distinct(entry => entry.line)
  require every entry in hers { entries.has(entry) }
  claim every doubt: Doubt {
    is_called_for(doubt, stay, hers, nameless, cut_off)
      == is_called_for(doubt, stay, entries, nameless, cut_off)
  }

  prove every entry in entries {
    if is_part_of(entry, stay) { hers.has(entry) }
  }

  prove every entry in hers {
    may_be_a_return(entry, stay, hers) == may_be_a_return(entry, stay, entries)
  }
}

// The code goes by a line's place in her stay, and the rules go by its time.
proof fn guesses_are_called_for(
  hers: [Entry],
  stay: Stay,
  i: Int,
  nameless: [UnreadArrival],
  cut_off: Int?,
) {
  require are_her_lines(hers, stay) and 0 <= i < hers.size
  claim if guesses_about(hers[i], hers[..i], stay, nameless, cut_off) returns guesses {
    guesses.all_distinct(guess => guess)
      and guesses.has(:stayed) == may_be_a_return(hers[i], stay, hers)
      and guesses.has(:loaded_once) == may_load_again(hers[i], stay, hers)
      and guesses.has(:still_here) == may_have_left(hers[i], stay, cut_off)
      and every line: Int {
        guesses.has(:not_back_on(line))
          == is_first_possible_return(line, hers[i], stay, hers, nameless)
      }
  }

  lines_are_in_order(hers, stay)
}

proof fn lines_are_in_order(hers: [Entry], stay: Stay) {
  require are_her_lines(hers, stay)
  claim every entry in hers { is_part_of(entry, stay) }
  claim every j in 0..hers.size {
    every i in 0..j { hers[i].at < hers[j].at }
  }
}

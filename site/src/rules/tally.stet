// Adds up the time in a period by category.
import ./span { Span }
import ./stay { Mooring, Stay }
import ./timeline { Activity, Spell, Timeline, divides_truly, spells_over, true_activity }

// Each of these is in minutes.
pub data Tally { working: Int = 0, waiting: Int = 0, boxed_in: Int = 0, idle: Int = 0 }

pub fn Tally.of(spells: [Spell], period: Span) -> Tally {
  claim every activity: Activity {
    result.minutes(activity) == spent(spells, activity, period.from, period.to)
  }

  var tally = Tally {}
  for spell in spells {
    minutes = spell.during.within(period).length()
    match spell.activity {
      :working => tally.working += minutes
      :waiting => tally.waiting += minutes
      :boxed_in => tally.boxed_in += minutes
      :idle => tally.idle += minutes
    }
  }

  tally
}

pub fn Tally.minutes(self, activity: Activity) -> Int {
  match activity {
    :working => @working
    :waiting => @waiting
    :boxed_in => @boxed_in
    :idle => @idle
  }
}

pub fn Tally.total(self) -> Int { @working + @waiting + @boxed_in + @idle }

// For any boat and any period, each figure is what you'd get by asking of every single minute
// whether she was at the wharf, and what she was doing.
pub proof fn counts_minute_by_minute(
  timeline: Timeline,
  wharf: [Mooring],
  period: Span,
  activity: Activity,
) {
  require divides_truly(timeline, wharf)
  claim spent(timeline.spells, activity, period.from, period.to)
    == counted(timeline.stay, wharf, activity, period.from, period.to)

  spent_is_counted(timeline.stay, wharf, timeline.spells, activity, period.from, period.to)
}

pub spec fn counted(stay: Stay, wharf: [Mooring], activity: Activity, from: Int, to: Int) -> Int {
  range_list(from, to).count(
    minute => stay.during.from <= minute < stay.during.to
      and true_activity(stay, wharf, minute) == activity
  )
}

pub spec fn spent(spells: [Spell], activity: Activity, from: Int, to: Int) -> Int {
  spells.sum(spell => if spell.activity == activity {
    max(0, min(to, spell.during.to) - max(from, spell.during.from))
  } else {
    0
  })
}

// The proof lengthens the period a minute at a time, and each minute adds one to just one category.
proof fn spent_is_counted(
  stay: Stay,
  wharf: [Mooring],
  spells: [Spell],
  activity: Activity,
  from: Int,
  to: Int,
) {
  require from <= to
  require every minute in from..to {
    spells_over(spells, minute) == Int(stay.during.from <= minute < stay.during.to)
  }

  require every spell in spells {
    every minute in spell.during.from..spell.during.to {
      spell.activity == true_activity(stay, wharf, minute)
    }
  }

  claim spent(spells, activity, from, to) == counted(stay, wharf, activity, from, to)
  decreases to - from

  if from < to {
    spent_is_counted(stay, wharf, spells, activity, from, to - 1)
    one_more_minute(spells, activity, true_activity(stay, wharf, to - 1), from, to - 1)
  }
}

proof fn one_more_minute(
  spells: [Spell],
  activity: Activity,
  actual: Activity,
  from: Int,
  minute: Int,
) {
  require from <= minute
  require every spell in spells {
    if spell.during.from <= minute < spell.during.to { spell.activity == actual }
  }

  claim spent(spells, activity, from, minute + 1) - spent(spells, activity, from, minute)
    == if activity == actual { spells_over(spells, minute) } else { 0 }

  if not spells.is_empty() {
    one_more_minute(spells[..spells.size - 1], activity, actual, from, minute)
  }
}

test "a period counts only its own part of each spell" {
  spells = [
    Spell { activity: :waiting, during: Span(0, 20) },
    Spell { activity: :working, during: Span(20, 50) },
    Spell { activity: :boxed_in, during: Span(50, 90) },
    Spell { activity: :idle, during: Span(90, 95) },
  ]
  expect Tally.of(spells, Span(15, 57)) == Tally { waiting: 5, working: 30, boxed_in: 7 }
  expect Tally.of(spells, Span(-100, 100)).total() == 95
  expect Tally.of(spells, Span(95, 100)) == Tally {}
}

// How busy the wharf was through the season, as a stack of thin bars.
import ../rules/season { Season }
import ../rules/span { Span }
import ../rules/tally { Tally }
import ../rules/timeline { Activity }

// The time that's lost comes first, against the baseline, where it's easiest to compare.
pub const stacking_order = [Activity.boxed_in, :waiting, :working, :idle]

// One tally for each of `count` equal parts of the season.
pub fn slices(season: Season, count: Int) -> List<Tally> {
  spells = season.timelines.flat_map(timeline => timeline.spells)
  (from, length) = (season.dates.from, season.dates.length())
  List.filled_by(
    count,
    i => Tally.of(spells, Span(from + length * i / count, from + length * (i + 1) / count)),
  )
}

// The times at which there's any clash, in order, with those that overlap joined up.
pub fn flagged_times(season: Season) -> List<Span> {
  var times = List<Span>()
  for during in season.clashes.map(clash => clash.during()).sorted_by(it => it.from) {
    if edit times.last() is some(last) and during.from <= last.to {
      last = Span(last.from, max(last.to, during.to))
    } else {
      times.push(during)
    }
  }

  times
}

// Each bar is one unit tall, and as wide as its minutes.
pub fn path(bars: [Tally], activity: Activity) -> Text {
  earlier = stacking_order[..stacking_order.find(activity) else panic("each activity is stacked")]
  var drawn = ""
  for i, bar in bars {
    width = bar.minutes(activity)
    if width > 0 {
      drawn.add("M{earlier.sum(it => bar.minutes(it))} {i}h{width}v1h-{width}z")
    }
  }

  drawn
}

expect path([Tally { idle: 9 }, Tally { boxed_in: 2, waiting: 3, working: 7 }], :working)
  == "M5 1h7v1h-7z"

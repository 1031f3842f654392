// Puts into words who was in a boat's way.
import ../rules/span { Span }
import ../rules/timeline { Timeline }

// The words that follow "Boxed in", such as " by Dana, Bahar". They're empty if she wasn't.
pub fn by_whom(history: Timeline, period: Span) -> Text {
  boats = history.blockers(period)
  if boats.is_empty() { "" } else { " by {boats.join(", ")}" }
}

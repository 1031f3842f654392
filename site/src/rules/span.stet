// A run of minutes, or of centimetres along the quay. It includes `from` and stops short of `to`,
// so two spans that only touch have nothing in common.
pub data Span { from: Int, to: Int } where from <= to

pub fn Span.new(from: Int, to: Int) -> Span { Span { from, to } }

// The span between two points, whichever comes first.
pub fn Span.between(a: Int, b: Int) -> Span { Span(min(a, b), max(a, b)) }

pub fn Span.length(self) -> Int { @to - @from }

pub fn Span.is_empty(self) -> Bool { @from == @to }

pub fn Span.middle(self) -> Int { @from + @length() / 2 }

pub fn Span.has(self, point: Int) -> Bool { @from <= point < @to }

pub fn Span.overlaps(self, other: Span) -> Bool {
  claim if result {
    @has(max(@from, other.from)) and other.has(max(@from, other.from))
  }

  claim every point: Int {
    if @has(point) and other.has(point) { result }
  }

  @from < other.to and other.from < @to and not @is_empty() and not other.is_empty()
}

// The part that's in both spans, which may be empty.
pub fn Span.within(self, other: Span) -> Span {
  claim every point: Int { result.has(point) == (@has(point) and other.has(point)) }

  from = max(@from, other.from)
  Span(from, max(from, min(@to, other.to)))
}

// The part that's before a point. If there's none, it's empty, and lies at that point.
pub fn Span.before(self, point: Int) -> Span { Span(min(@from, point), min(@to, point)) }

expect Span(0, 10).before(4) == Span(0, 4) and Span(5, 10).before(4) == Span(4, 4)
expect Span(0, 10).overlaps(Span(9, 20)) and not Span(0, 10).overlaps(Span(10, 20))
expect Span(0, 10).within(Span(4, 20)) == Span(4, 10)
expect Span(0, 10).within(Span(15, 20)).is_empty()

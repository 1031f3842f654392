// The three things that can be wrong with a sheet's text.

// Why none of a sheet was read, and the line at which that came to light.
pub data Refusal { line: Int, message: Text }

// A line that isn't used, and why. Either it can't be read, or its visit can't be made a stay.
pub data LeftOut { key line: Int, boat: Text, message: Text }

// What can still be made out of a line that can't be read, and has something in Length. The line is
// left out, but it still shows that a visit began, so it bears on the moves after it.
pub data UnreadArrival { line: Int, boat: Text, at: Int? }

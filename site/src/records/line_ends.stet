// What ends a line. As in the dialog's text box and the CSV reader, that's LF, CR, or CR and LF
// together. Line numbers come from all three, so they have to agree.

pub fn is_line_end(letter: Char) -> Bool { letter is '\n' | '\r' }

pub fn has_line_end(text: Str) -> Bool { text.has('\n') or text.has('\r') }

pub fn lines_of(text: Str) -> List<Text> { with_only_lf(text).lines().map(line => "{line}") }

// The number of the line that whatever follows this text is on.
pub fn line_after(text: Str) -> Int { with_only_lf(text).bytes.count(it => it == '\n') + 1 }

fn with_only_lf(text: Str) -> Text { text.replace("\r\n", "\n").replace("\r", "\n") }

expect lines_of("a\r\nb\rc\n\nd") == ["a", "b", "c", "", "d"]
expect line_after("a\r\nb\rc\n\nd") == 5 and line_after("a\r\n") == 2 and line_after("") == 1

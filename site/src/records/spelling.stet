// How typed text is seen: what shows of it, and which names are one boat.
import unicode

// A page draws any run of spaces as one, and marks of direction not at all.
pub fn as_shown(text: Str) -> Text {
  visible = unicode.split_where(text, unicode.is_default_ignorable).join("")
  unicode.words(visible).join(" ")
}

// Names that look the same are one boat, whatever their capitals.
pub fn boat_key(name: Str) -> Text { unicode.name_key(as_shown(name)) }

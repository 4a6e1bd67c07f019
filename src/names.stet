// The words that people choose. Each is checked once, where it's read from a request or the disk.

// A group's or an experiment's name.
pub type Name = Text where is_name(it)

// A unit of measurement, such as g/mL or °C.
pub type Unit = Text where 1 <= it.size <= 32 and not it.has(' ') and is_printable(it)

// Why a trial was corrected.
pub type Reason = Text where 1 <= it.size <= 200 and is_printable(it)

fn is_name(text: Str) -> Bool {
  1 <= text.size <= 32 and text.bytes.all(c => c is 'a'..='z' | '0'..='9' | '-')
}

fn is_printable(text: Str) -> Bool { not text.char_list().any(c => c.is_unsafe_to_print()) }

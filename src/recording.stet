// One recording on the telescope's disk.
import ./coverage { Coverage }

// The recorder is likely to use this as a file's name, so it can't be a path or look like a flag.
pub type Name = Text
  where is_name(it),
    "must be 1 to 100 letters, digits, dots, dashes or underscores, and begin with a letter or a digit"

fn is_name(text: Str) -> Bool {
  first = text.bytes.first() else return false
  text.size <= 100
    and (first.is_letter() or first.is_digit())
    and text.bytes.all(byte => byte.is_letter() or byte.is_digit() or byte is '.' | '-' | '_')
}

// JSON readers round numbers that are much larger than this petabyte.
pub const max_bytes = 1_000_000_000_000_000

pub type ByteCount = Int where 1 <= it <= max_bytes

pub data Recording { bytes: ByteCount, added_at: Moment, coverage: Coverage }

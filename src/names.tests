// These are written out from Unicode's own files, so that they don't rest on the library's tables.
fn is_control(code: Int) -> Bool { code is 0..=0x1f | 0x7f..=0x9f }

const default_ignorable: List<(Int, Int)> = [
  (0xad, 0xad),
  (0x34f, 0x34f),
  (0x61c, 0x61c),
  (0x115f, 0x1160),
  (0x17b4, 0x17b5),
  (0x180b, 0x180f),
  (0x200b, 0x200f),
  (0x202a, 0x202e),
  (0x2060, 0x206f),
  (0x3164, 0x3164),
  (0xfe00, 0xfe0f),
  (0xfeff, 0xfeff),
  (0xffa0, 0xffa0),
  (0xfff0, 0xfff8),
  (0x1bca0, 0x1bca3),
  (0x1d173, 0x1d17a),
  (0xe0000, 0xe0fff),
]

test "a name may have any character but a control or a default ignorable one, in any place" {
  set_time_limit(120s)
  (before, after) = each(("", "K-101"), ("K", "-101"), ("K-101", ""))
  for code in 0..=0x10ffff {
    char = Char.of(u32(code)) else continue
    is_refused = is_control(code) or default_ignorable.any(((first, last)) => first <= code <= last)
    expect (code, Name.of("{before}{char}{after}") is none) == (code, is_refused)
  }
}

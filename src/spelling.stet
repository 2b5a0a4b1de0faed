// Compares the spellings of pictures, territories and uses. Two spellings are one of these:
// - The same name, typed in two ways. Either can be used for it.
// - Too alike. Nobody can tell whether they mean the same thing, so only one may be declared.
// - Different names.
import unicode

// Two spellings have the same key if they're the same name. They differ only in how their accents
// are encoded, in invisible characters, or in spaces at their ends.
pub fn same_name_key(name: Str) -> Text {
  var visible = ""
  for char in name.chars {
    if not unicode.is_default_ignorable(char) { visible.push_char(char) }
  }

  unicode.nfc(unicode.trim(visible))
}

// This key ignores capitals too. Accents are split off first, since one of them, the Greek iota
// subscript, folds to a letter.
pub fn caseless_key(name: Str) -> Text {
  unicode.nfc(unicode.fold_full(unicode.nfd(same_name_key(name))))
}

// Two names have the same key if they're too alike. It ignores capitals, and counts dashes and
// full-width forms as the ASCII that they look like.
pub fn too_alike_key(name: Str) -> Text {
  var plain = ""
  for char in caseless_key(name).chars { plain.push_char(as_ascii(char)) }
  unicode.nfc(plain)  // A full-width letter doesn't join with its accent, but an ASCII one does.
}

fn as_ascii(char: Char) -> Char {
  code = Int(char)
  match code {
    0x2010..=0x2015 | 0x2212 => '-'
    0xff01..=0xff5e => Char(u8(code - 0xfee0))
    else => char
  }
}

pub spec fn are_too_alike(a: Text, b: Text) -> Bool {
  a != b and too_alike_key(a) == too_alike_key(b)
}

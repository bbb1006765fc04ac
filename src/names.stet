// Tells when two names are one person's, typed in two ways.
import unicode

// They're the same apart from case, spacing, invisible marks and how their accents are typed.
pub spec fn look_alike(name: Str, other: Str) -> Bool {
  opaque

  any key in keys_of(name) { keys_of(other).has(key) }
}

// What's left of a name without those differences, by one set of rules for case. In Turkish, the
// capital of ı is I and the capital of i is İ.
pub type NameKey = standard(Text) | turkish(Text)

pub fn keys_of(name: Str) -> [NameKey; 2] {
  // The marks go first, as one may lie between two spaces, or between a letter and its accent.
  visible = unicode.split_where(name, c => is_invisible(c)).join("")
  tidy = unicode.nfc(unicode.words(visible).join(" "))
  turkish = tidy.replace("I", "ı").replace("İ", "i")
  [:standard(unicode.name_key(tidy)), :turkish(unicode.name_key(turkish))]
}

fn is_invisible(c: Char) -> Bool {
  unicode.category(c) == :format or unicode.is_default_ignorable(c)
}

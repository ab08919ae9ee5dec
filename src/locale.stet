// Telling a locale's name from its neighbors, such as `de` from `man1` in /usr/share/man.

// A language of two or three small letters, then any scripts and regions, then an optional
// character set and an optional modifier: de, pt_BR, zh-Hant-TW, es_419, ru.KOI8-R, sr@latin.
pub fn is_locale(name: Str) -> Bool {
  (before_modifier, modifier) = name.cut('@')
  (tags, character_set) = before_modifier.cut('.')
  parts = tags.split_in(separators).list()
  [language, ..] = parts else return false

  2 <= language.size <= 3
    and language.bytes.all(is_small_letter)
    and parts[1..].all(is_script_or_region)
    and (character_set is none or character_set is some(set) and is_character_set(set))
    and (modifier is none or modifier is some(word) and is_word(word))
}

const separators = ascii_set("_-")

fn is_small_letter(byte: u8) -> Bool { byte is 'a'..='z' }

fn is_word(word: Str) -> Bool {
  not word.is_empty() and word.bytes.all(byte => byte.is_letter() or byte.is_digit() or byte == '-')
}

fn is_script_or_region(tag: Str) -> Bool {
  if tag.size == 3 { return tag.bytes.all(byte => byte.is_digit()) }
  tag.size is 2 | 4 and tag.bytes.all(byte => byte.is_letter())
}

// It has a capital or a digit, unlike a file's extension.
fn is_character_set(word: Str) -> Bool { is_word(word) and not word.bytes.all(is_small_letter) }

// The locale as it's spelled in a package's name, such as pt-br or sr-latin.
pub fn package_suffix(name: Str) -> Text { name.lower_ascii().replace("_", "-").replace("@", "-") }

expect is_locale(each("de", "ast", "pt_BR", "zh-Hant-TW", "es_419", "ru.KOI8-R", "sr_RS@latin"))

expect not is_locale(
  each("", "C", "man1", "locale.alias", "de_", "de@", "faq.txt", "de_old", "../de")
)

expect package_suffix("sr_RS@latin") == "sr-rs-latin"

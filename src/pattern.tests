fn parse(written: Str) -> Pattern { Pattern.parse(written, "foo") }

fn try_pattern(written: Str, path: Str) -> Match? {
  parse(written).find(path.split('/').list()[1..])
}

fn matches(written: Str, path: Str) -> Bool { try_pattern(written, path) is not none }
fn language(written: Str, path: Str) -> Text? { (try try_pattern(written, path)).language }

expect matches("/usr/lib/*.so", "/usr/lib/liba.so")
expect not matches("/usr/lib/*.so", each("/usr/lib/a/b.so", "/usr/lib/liba.so.1", "/usr/lib"))
expect matches("/usr/include/**", each("/usr/include", "/usr/include/a", "/usr/include/a/b.h"))
expect not matches("/usr/include/**", "/usr/included")
expect matches("/a/?", "/a/é") and matches("/*", "/.hidden")
expect matches(`/bin/\[`, "/bin/[") and matches(`/a\ b\*`, "/a b*") and not matches(`/a\*`, "/ab")

expect language(`/man/{lang}/**`, "/man/pt_BR/man1/a.1") == "pt_BR"
expect not matches(`/man/{lang}/**`, "/man/man1/a.1")
expect language(`/**/{lang}/LC_MESSAGES/*`, "/usr/foo/de/LC_MESSAGES/a.mo") == "de"
expect language(`/qt/app_{lang}.qm`, "/qt/app_zh_CN.qm") == "zh_CN"

expect parse(`/usr/**/é?\*/{lang}.x`).specificity.literal_characters == 8
expect parse(`/lib{name}/{name}_{lang}/\{name}*`).specificity.literal_characters == 13
expect parse(`/usr/bin/{name}`).specificity == parse("/a").specificity
expect parse("/usr/lib/*/a").fixed_start() == "/usr/lib"
expect parse(`/a\*`).specificity.is_whole_path and not parse("/a*").specificity.is_whole_path

expect parse(each("a", "/", "/a/", "/a/../b", "/a**", "/[ab]", `/{a,b}`, `/a\`)) fails BadLine {
  ..,
}

expect parse(each(`/{lang}/{lang}`, `/*_{lang}`, `/**/{lang}/**`)) fails BadLine { .. }

// A program's name can't complete a mark.
expect Pattern.parse(`/{{name}}`, each("lang", "name")) fails BadLine { .. }

table Piece | text: Str {
  a         | "a"
  b         | "b"
  star      | "*"
  stars     | "**"
}

fn slowly_matches(pieces: [Piece], names: [Str]) -> Bool {
  first = pieces.first() else return names.is_empty()
  if first is :stars {
    return any skipped in 0..=names.size { slowly_matches(pieces[1..], names[skipped..]) }
  }

  name = names.first() else return false
  (first is :star or first.text == name) and slowly_matches(pieces[1..], names[1..])
}

type Pieces = List<Piece> where 1 <= it.size <= 7
type Letters = List<Bool> where it.size <= 8

test "** matches as a search of every split would" (pieces: Pieces, letters: Letters) {
  names: List<Str> = letters.map(is_a => if is_a { "a" } else { "b" })
  pattern = parse("/" + pieces.map(piece => piece.text).join("/"))
  expect (pattern.find(names) is not none) == slowly_matches(pieces, names)
}

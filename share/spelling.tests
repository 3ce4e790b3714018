// What's typed for a quote or an apostrophe, though Unicode doesn't class it as a quotation mark.
const stand_ins: List<Text> = [
  "〈〉《》⟨⟩⟪⟫≪≫",                       // title brackets
  "`´\u{2dd}᾿῾",                          // accents
  "′\u{2033}\u{2035}\u{2036}",            // primes
  "ʹ\u{2ba}ʻʼʽʾʿˈˊ\u{2cb}\u{2ee}Ꞌꞌ",      // letters
  "\u{55a}\u{5f3}\u{5f4}\u{7f4}\u{7f5}",  // from Armenian, Hebrew and N'Ko
  "❛❜\u{275d}\u{275e}❟❠❮❯🙶🙷🙸",            // ornaments
]

test "every quotation mark and apostrophe is one mark, and no other character is" {
  set_time_limit(2m)
  ranges = unicode.property_ranges("Quotation_Mark") else panic("Unicode has that property")
  var marks = Set<Text>()
  for mark in stand_ins.join("").chars { _ = marks.add(unicode.nfkc("{mark}")) }
  for range in ranges.chunks(2) {
    for code in range[0]..=range[1] { _ = marks.add(unicode.nfkc("{Char(u32(code))}")) }
  }

  // The later planes have only ideographs, and invisible or private characters.
  straight = as_read("Ch'un")
  characters = List.filled_by(0x20000, code => code).filter_map(code => Char.of(u32(code)))
  expect characters.filter(it => as_read("Ch{it}un") == straight)
    == characters.filter(it => marks.has(unicode.nfkc("{it}")))
}

// Which ways of typing a title, a poet or a magazine count as the same name.
import unicode

// Leaves out what depends on the keyboard, or can't be seen on a page. Two names are the same if
// this gives the same text for both.
pub fn as_read(typed: Str) -> Text {
  // NFKC breaks some marks in two, such as ´, and brings others out of a letter, such as ŉ.
  normal = with_straight_quotes(unicode.nfkc(with_straight_quotes(typed)))
  var plain = ""
  for character in normal.chars {
    match character {
      '‐' => plain.add("-")
      else => if not unicode.is_default_ignorable(character) { plain.push_char(character) }
    }
  }

  unicode.name_key(single_spaced(plain))
}

// Puts one ordinary space between words, in place of any of Unicode's spaces and line breaks.
pub fn single_spaced(typed: Str) -> Text { unicode.words(typed).join(" ") }

// Writes every quotation mark and apostrophe as a straight apostrophe.
pub fn with_straight_quotes(typed: Str) -> Text {
  var plain = ""
  for character in typed.chars {
    plain.push_char(if is_quote(character) { '\'' } else { character })
  }

  plain
}

// Most are given by number, since they're hard to tell apart.
fn is_quote(character: Char) -> Bool {
  match character {
    // Quotation marks: straight, full-width, curly, angled and ornamental
    '\'' | '"' | '\u{ff07}' | '\u{ff02}' => true
    '\u{2018}'..='\u{201f}' | '\u{2e42}' | '\u{301d}'..='\u{301f}' => true
    '«' | '»' | '\u{2039}' | '\u{203a}' => true
    '\u{275b}'..='\u{2760}' | '\u{276e}' | '\u{276f}' | '\u{1f676}'..='\u{1f678}' => true

    // Korean title brackets, in each of their forms, and the mathematical signs that look like them
    '\u{3008}'..='\u{300f}' | '\u{fe3d}'..='\u{fe44}' | '\u{ff62}' | '\u{ff63}' => true
    '\u{2329}' | '\u{232a}' | '\u{27e8}'..='\u{27eb}' | '≪' | '≫' => true

    // Accents that stand alone
    '`' | '\u{b4}' | '\u{2dd}' | '\u{ff40}' => true
    '\u{384}' | '\u{1fbd}' | '\u{1fbf}' | '\u{1fef}' | '\u{1ffd}' | '\u{1ffe}' => true

    // The letters that romanizations use, and other alphabets' apostrophes
    '\u{2b9}'..='\u{2bf}' | '\u{2c8}' | '\u{2ca}' | '\u{2cb}' | '\u{2ee}' | '\u{374}' => true
    '\u{55a}' | '\u{5f3}' | '\u{5f4}' | '\u{7f4}' | '\u{7f5}' | '\u{a78b}' | '\u{a78c}' => true

    // Primes
    '\u{2032}' | '\u{2033}' | '\u{2035}' | '\u{2036}' => true
    else => false
  }
}

// Decides where a line may break.
import unicode

// Whitespace that a line may break at, which leaves out the no-break spaces.
pub fn is_breaking_space(c: Char) -> Bool {
  c.is_space() and c is not '\u{a0}' | '\u{2007}' | '\u{202f}'
}

// Is shown a line's characters in order, each by its first code point, and remembers what it needs.
pub type BreakFinder {
  previous: Char,
  is_after_letter: Bool,  // A Chinese or Japanese one, with any punctuation that trails it.
}

pub fn BreakFinder.new() -> BreakFinder { BreakFinder { previous: ' ', is_after_letter: false } }

// Moves past a character, and returns whether a line may break before it with no space there.
pub fn BreakFinder.pass(edit self, c: Char) -> Bool {
  can_break = is_word_boundary(@previous, c) or (@is_after_letter and can_lead(c))
  @previous = c
  @is_after_letter = is_chinese_or_japanese(c) or (@is_after_letter and can_trail(c))
  can_break
}

// Moves past a sign that has joined the character before it. That doesn't end a letter's run.
pub fn BreakFinder.pass_vowel_sign(edit self, sign: Char) { @previous = sign }

// Chinese and Japanese have no spaces, and break between any two letters, but not so as to strand a
// bracket or a full stop.
fn is_word_boundary(before: Char, after: Char) -> Bool {
  if Int(before) < 128 and Int(after) < 128 { return false }
  if before == '\u{200b}' { return true }  // This is the zero-width space.

  if is_opening(before) or (before.is_space() and not is_breaking_space(before)) { return false }
  is_wide_opening = is_opening(after) and unicode.char_width(after) == 2
  is_wide_opening or is_chinese_or_japanese(after)
}

fn is_chinese_or_japanese(c: Char) -> Bool {
  Int(c) > 127 and unicode.script(c) is :han | :hiragana | :katakana
}

// Whether this stays with a Chinese or Japanese letter before it, and lets a line break after it.
fn can_trail(c: Char) -> Bool {
  is_long_vowel(c)
    or c is '。' | '、' | '，' | '：' | '；' | '！' | '？' | ':'
    or unicode.category(c) is :close_punctuation | :final_punctuation
}

// Whether this begins a word or a number, when it comes after a Chinese or Japanese letter.
fn can_lead(c: Char) -> Bool {
  (unicode.is_letter(c) and not is_long_vowel(c))
    or unicode.category(c) is :decimal_number | :currency_symbol
    or is_opening(c)
    or c is '+' | '-' | '−' | '▲' | '△'
}

// Unicode calls this mark a letter, and gives it no script. The second is its half-width form.
fn is_long_vowel(c: Char) -> Bool { c is 'ー' | 'ｰ' }

fn is_opening(c: Char) -> Bool {
  unicode.category(c) is :open_punctuation | :initial_punctuation
}

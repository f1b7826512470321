// What graphs and tables have in common: lines of words, with comments after a #.
import unicode

// What's wrong with a line. Whoever knows the line's number turns this into an InputError.
pub data Invalid { message: Text }

// `line` is none if the mistake is in the file as a whole.
pub data InputError { line: Int?, message: Text }

pub fn refuse(take message: Text) -> never { fail Invalid { message } }

pub fn at_line<T>(line: Int, work: fn() -> T fails Invalid) -> T {
  work() catch e { fail InputError { line, message: e.message } }
}

// Passes on the number and the words of each line that has any words.
pub fn each_line(text: Str, handle: fn(Int, [Str]) fails Invalid) {
  for index, line in text.lines() {
    at_line(index + 1, () => {
      (content, comment) = line.cut('#')

      // An editor or a terminal may show the rest as a line of its own, which would go unchecked.
      if comment is some(rest) and rest.chars.any(may_break_line) {
        refuse("the comment has a control character, or a line break that isn't LF or CR LF")
      }

      // Names are printed in reports, so they mustn't be able to control a terminal.
      if content.chars.any(c => c != '\t' and c.is_unsafe_to_print()) {
        refuse("the line has a control character")
      }

      // A value such as plate.####.exr would otherwise hide the rest of its line.
      if comment is not none and content.chars.last() is some(before) and not before.is_space() {
        refuse("`#` can't be part of a word, and needs a space before it to start a comment")
      }

      words = unicode.words(content).list()
      if not words.is_empty() { handle(index + 1, words) }
    })
  }
}

fn may_break_line(c: Char) -> Bool {
  c != '\t' and unicode.category(c) is :control | :line_separator | :paragraph_separator
}

// Splits a word such as `from=srgb`. The value is none if there's no equals sign.
pub fn split_pair(word: Str) -> (Str, Str?) {
  (name, value) = word.cut('=')
  if name.is_empty() or value is some(text) and (text.is_empty() or text.has('=')) {
    refuse("expected NAME=VALUE, but found `{word}`")
  }

  (name, value)
}

test "comments and blank lines are skipped, but still counted" {
  var seen = List<Text>()
  each_line(
    "\u{feff}# note\r\n\r\n a\tb\u{a0}c # d\r\ne",
    (line, words) => seen.push("{line}:{words.join(",")}"),
  )
  expect seen == ["3:a,b,c", "4:e"]
}

test "a control character is refused" {
  expect each_line("a\nb\u{1b}[2J", (_, _) => {}) fails InputError { line: some(2), .. }
}

test "a stray line break can't hide a line in a comment" {
  line_break = each("\r", "\u{b}", "\u{c}", "\u{1e}", "\u{85}", "\u{2028}", "\u{2029}", "\u{1b}E")
  expect each_line("a\n# note{line_break}b", (_, _) => {}) fails InputError { line: some(2), .. }
}

test "no character that's part of a word can hide the words after it" {
  ending = each("", "b")
  for code in 0..0x10000 {
    c = Char.of(u32(code)) else continue
    if c.is_space() { continue }

    var seen = List<Text>()
    each_line("a{c}{ending} last", (_, words) => seen.push(words.join(" "))) catch _ { continue }
    expect seen == ["a{c}{ending} last"]
  }
}

test "a comment may have a tab, or be in any script" {
  expect each_line("a # \tcafé \u{200f}שלום", (_, _) => {}) succeeds
}

expect split_pair("from=srgb") == ("from", some("srgb"))
expect split_pair(each("=srgb", "from=", "from=a=b")) fails Invalid { .. }

// The order in which titles are listed.
import unicode

// Titles are filed word by word, ignoring case, accents and punctuation.
pub fn key(title: Str) -> Text {
  var plain = ""
  for char in unicode.nfd(unicode.fold_full(title)).chars {
    if char == '/' or unicode.category(char) is :dash_punctuation {
      plain.push(' ')
    } else if not is_ignored(char) {
      plain.add(plain_spelling(char) else "{char}")
    }
  }

  unicode.words(plain).join(" ")
}

fn is_ignored(char: Char) -> Bool {
  // These are the letters that look like apostrophes, and the accents. Other scripts' marks are
  // kept, since many of them are vowels.
  char is '\u{2b9}'..='\u{2bf}' | '\u{300}'..='\u{36f}'
    or unicode.is_punctuation_or_symbol(char)
    or unicode.is_default_ignorable(char)
}

// Latin letters that Unicode doesn't split into a plain letter and an accent.
table plain_spelling(letter: Char) -> Str? {
  'æ'        => "ae"
  'đ' or 'ð' => "d"
  'ħ'        => "h"
  'ı'        => "i"
  'ł'        => "l"
  'ø'        => "o"
  'œ'        => "oe"
  'þ'        => "th"
  else       => none
}

expect key("“Þórr & Æsir” – O’Brien-Ħabib papers") == "thorr aesir obrien habib papers"
expect key("Толстов 夏目 कुमार") == "толстов 夏目 कुमार"

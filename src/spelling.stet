// Compares the names that growers type.
import text_search
import unicode

// Two names are the same if they have the same key. It ignores case, invisible characters, the
// width of a space, the style of an apostrophe, a quote or a dash, and how an accent was typed.
pub fn key(name: Str) -> Text {
  var plain = ""
  for c in name.chars {
    if not unicode.is_default_ignorable(c) { plain.push_char(plain_form(c)) }
  }

  unicode.name_key(unicode.words(plain).join(" "))
}

// Returns a name's bare letters and digits. Names with the same outline may be one name mistyped,
// but they can't be taken as one, since an accent or an apostrophe can make a different word.
pub fn outline(name: Str) -> Text {
  var bare = ""
  for c in text_search.fold(key(name)).chars {
    if unicode.is_letter(c) or unicode.is_digit(c) { bare.push_char(c) }
  }

  bare
}

// Undoes a spreadsheet's autocorrect, and a keyboard's stand-ins for the apostrophe.
fn plain_form(c: Char) -> Char {
  match c {
    '‘' | '’' | 'ʼ' | '´' | '`' => '\''
    '“' | '”' => '"'
    '\u{2010}'..='\u{2015}' => '-'
    else => c
  }
}

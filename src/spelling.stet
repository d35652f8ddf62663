// Compares the names that growers type.
import text_search
import unicode

// Two names are the same if they have the same key. It ignores case, invisible characters, the
// width of a space, the signs that `plain_form` lists, and how an accent was typed.
pub fn key(name: Str) -> Text {
  var visible = ""
  for c in name.chars {
    if not unicode.is_default_ignorable(c) { visible.push_char(c) }
  }

  // The signs come last, since some have a capital, or are another character's normal form.
  var plain = ""
  for c in unicode.name_key(unicode.words(visible).join(" ")).chars {
    plain.push_char(plain_form(c))
  }

  plain
}

// Returns a name's bare letters and digits. Names with the same outline may be one name mistyped,
// but they can't be taken as one, since an accent or an apostrophe can make a different word.
pub fn outline(name: Str) -> Text {
  var bare = ""
  for c in text_search.fold(key(name)).chars {
    if unicode.is_letter(c) or unicode.is_digit(c) { bare.push_char(c) }
  }

  bare
}

// Undoes a spreadsheet's autocorrect, and a keyboard's stand-ins for a sign.
fn plain_form(c: Char) -> Char {
  match c {
    '‘' | '’' | 'ʼ' | '´' | '`' => '\''
    '\u{a78c}' | '\u{2b9}' | '\u{2bb}' | '\u{2bd}' | '\u{2c8}' | '\u{2032}' => '\''
    'º' => '°'
    '“' | '”' => '"'
    '\u{2010}'..='\u{2015}' => '-'
    else => c
  }
}

// How a person's name is shown. They choose it themselves, and it's put in front of words that
// they mustn't be able to hide or forge, such as their apartment. An apartment's name in a mail is
// tidied in the same way.
import unicode
import ./rows { UserName }

// Names are tidied and not refused, since one that's pasted from an address book often has
// direction marks that its owner can't see.
pub fn on_one_line(typed: UserName) -> UserName {
  spaced = unicode.split_where(typed, is_layout).join(" ")
  UserName.of(unicode.words(spaced).join(" ")) else "Unnamed"
}

// Whether it's a control character, or sets the direction of the text that follows.
fn is_layout(character: Char) -> Bool {
  unicode.category(character) is :control
    or Int(character) is 0x061c | 0x200e | 0x200f | 0x202a..=0x202e | 0x2066..=0x2069
}

expect on_one_line("\u{202a}Ann  Lee\u{202c} ") == "Ann Lee"
expect on_one_line("\u{200e}") == "Unnamed"

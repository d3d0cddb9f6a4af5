// Matches a name that she has typed, in a correction or an option, to a stroke type's folder.
import unicode

pub table Mistake | message: Str {
  unknown         | "expected the name of one of the stroke types"
  ambiguous       | "this name fits more than one stroke type"
}

// A folder's name may have space around it too. Case matters, so this isn't `unicode.name_key`.
fn spelling(name: Str) -> Text { unicode.nfc(unicode.trim(name)) }

// Returns the name as its folder spells it.
pub fn find(typed: Str, names: [Text]) -> Text {
  claim if succeeds { names.has(result) }

  match names.filter(name => spelling(name) == spelling(typed)) {
    [] => fail Mistake.unknown
    [only] => only
    else => fail Mistake.ambiguous
  }
}

// What a builder fails with.
part of tailtable

// Says which prompt `Builder.add` refused, and why.
pub data Refused { language: Int, number: Int, reason: Reason }
pub type Reason = unknown_language | unknown_number | has_other_text

Refused is Shown {
  fn text(self) -> Text {
    why = match @reason {
      :unknown_language => Unknown.language.text
      :unknown_number => Unknown.number.text
      :has_other_text => "it already has a different text"
    }

    "can't add prompt {@number} in language {@language}: {why}"
  }
}

// Says which change to which prompt a builder refused, and why.
pub data ChangeRefused { change: Change, language: Int, number: Int, reason: ChangeReason }
pub type Change = replace | withdraw
pub type ChangeReason = unknown_language | unknown_number | has_no_text

ChangeRefused is Shown {
  fn text(self) -> Text {
    why = match @reason {
      :unknown_language => Unknown.language.text
      :unknown_number => Unknown.number.text
      :has_no_text => "it has no text"
    }

    "can't {@change.name} prompt {@number} in language {@language}: {why}"
  }
}

// What's out of range in a prompt that has no slot, as each kind of refusal puts it.
table Unknown | reason: Reason    | change_reason: ChangeReason | text: Str {
  language    | :unknown_language | :unknown_language           | "the table has no such language"
  number      | :unknown_number   | :unknown_number             | "the table has no such number"
}

// For a prompt that has no slot. If both are out of range, the language is blamed.
fn Grid.unknown(self, language: Int) -> Unknown {
  if 0 <= language < @language_count { :number } else { :language }
}

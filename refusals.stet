// What a builder fails with.
part of tailtable

// Says which prompt `Builder.add` refused, and why.
pub data Refused { language: Int, number: Int, reason: Reason }
pub type Reason = unknown_language | unknown_number | has_other_text

const no_such_language = "the table has no such language"
const no_such_number = "the table has no such number"

Refused is Shown {
  fn text(self) -> Text {
    why = match @reason {
      :unknown_language => no_such_language
      :unknown_number => no_such_number
      :has_other_text => "it already has a different text"
    }

    "can't add prompt {@number} in language {@language}: {why}"
  }
}

// Says which change to which prompt a builder refused, and why.
pub data ChangeRefused { change: Change, language: Int, number: Int, reason: ChangeReason }
pub type Change = replace | withdraw
pub type ChangeReason = unknown_language | unknown_number | has_no_text

ChangeRefused is Shown {
  fn text(self) -> Text {
    why = match @reason {
      :unknown_language => no_such_language
      :unknown_number => no_such_number
      :has_no_text => "it has no text"
    }

    "can't {@change.name} prompt {@number} in language {@language}: {why}"
  }
}

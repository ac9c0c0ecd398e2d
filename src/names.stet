// The names that things are known by. Each has one spelling, so equal names are equal bytes.
import error

// Such as DE.
pub type CountryCode = Text
  where it.size == 2 and it.bytes.all(c => c is 'A'..='Z'), "must be two capital letters"

// The company's own id for a worker, which is the same in every country.
pub type WorkerId = Text
  where 1 <= it.size <= 64 and it.bytes.all(c => c is 'A'..='Z' | '0'..='9' | '-'),
    "must be 1 to 64 capital letters, digits or hyphens"

// Such as tax_id.
pub type FieldName = Text
  where 1 <= it.size <= 64 and it.bytes.all(c => c is 'a'..='z' | '0'..='9' | '_'),
    "must be 1 to 64 lower-case letters, digits or underscores"

// Such as MEALS.
pub type AllowanceCode = Text
  where 1 <= it.size <= 64 and it.bytes.all(c => c is 'A'..='Z' | '0'..='9' | '_' | '-'),
    "must be 1 to 64 capital letters, digits, underscores or hyphens"

// A name for people to read.
pub type Label = Text
  where it.char_count() <= 200 and not it.is_blank(), "must have 1 to 200 characters"

// A 400 about the request's field of this name.
pub fn bad_field(name: Str, take reason: error.Sentence) -> error.Error {
  error.with_field(error.bad_request(reason), name)
}

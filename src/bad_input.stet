// Refusing a request whose body has the right types, but makes no sense.
import error

// A 400 that names the field at fault.
pub fn bad_field(field: Str, reason: error.Sentence) -> error.Error {
  error.with_field(error.bad_request(reason), field)
}

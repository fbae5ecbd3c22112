// Refusals that name the part of the request that's at fault.
import error

// The field names something that the service has no record of.
pub fn unknown(field: Str, take reason: error.Sentence) -> error.Error {
  error.with_field(error.new(422, reason, code: "unknown_name"), field)
}

// The field contradicts or repeats another part of the same request.
pub fn inconsistent(field: Str, take reason: error.Sentence) -> error.Error {
  error.with_field(error.bad_request(reason, code: "inconsistent"), field)
}

pub fn name_taken() -> error.Error { error.conflict("that name is in use", code: "name_taken") }

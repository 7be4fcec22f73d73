import skipfs { Error, Reason }

pub fn refusal(reason: Reason, path: Str) -> Error { Error { reason, path } }

// Why a request was rejected. The technician gets "ERR" and the case's name.
pub type Rejection =
  | syntax    // The line isn't a request, or a name or a number in it is malformed.
  | text      // It's blank, too long or not UTF-8, or has control characters or marks of direction.
  | size      // The batch has no labels, or too many.
  | conflict  // Another batch has that name, and different labels.
  | missing   // There's no such batch.
  | stale     // The batch isn't stopped at that label and blank, or has been canceled.
  | canceled  // The batch has been canceled, so it can't be held, released or rushed.
  | full      // Too many batches are unfinished.

// Why a request was rejected. The technician gets "ERR" and the case's name.
pub type Rejection =
  | syntax    // The line isn't a request, or a name or a number in it is malformed.
  | text      // A label's text is blank, is too long or has a control character.
  | size      // The batch has no labels, or too many.
  | conflict  // Another batch has that name, and different labels.
  | missing   // There's no such batch.
  | stale     // The batch isn't stopped at that label and blank.
  | canceled  // The batch has been canceled, so it can't be held, released or rushed.
  | full      // Too many batches are unfinished.

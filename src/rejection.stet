// Why a request was rejected. The sender gets "ERR" and the case's name.
pub type Rejection =
  | unknown   // There's no such command.
  | bad       // An argument is missing, malformed or out of range.
  | missing   // There's no such gauge, or the village has no terms for that season.
  | exists    // Something else is already saved under that name.
  | early     // The reading is dated today, which hasn't ended yet.
  | conflict  // A reading disagrees with saved ones or the clock, or an extension with a result.
  | busy      // The server is stopping, or has too much to do.

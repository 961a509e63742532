// Why something stays where it is, whatever the rules say.
pub type Stay =
  | not_a_file
  | hidden
  | unfinished
  | companion(Text)
  | being_written
  | settling
  | put_back     // its new name was taken while it was hidden, and it has to settle again
  | undone(Int)  // it's held, because the move with this number was undone

// Why the board won't do what it's asked, and what the person who asked is told.

const gone = "The keeper has taken this stone off the board."

// A reading isn't taken.
pub type VisitorRefusal =
  | stone_is_gone
  | no_name
  | long_name
  | already_read
  | nothing_typed
  | long_reading

pub fn VisitorRefusal.message(self) -> Text {
  match self {
    :stone_is_gone => gone
    :no_name => "Give your name, so that the board can tell its readers apart."
    :long_name => "That name is too long. Keep it to 40 letters."
    :already_read => "Someone of that name has read this stone. If it wasn't you, add your surname."
    :nothing_typed => "Type what you can see. If you can't make out anything, type three dots."
    :long_reading => "That's too long for one stone. Keep it to 1,000 characters."
  }
}

// A label, a closure or a change of name isn't taken.
pub type KeeperRefusal =
  | stone_is_gone
  | no_plot
  | plot_is_taken
  | long_note
  | has_changed
  | already_closed
  | no_name
  | long_name
  | name_is_gone
  | read_by_both(plot: Text)

pub fn KeeperRefusal.message(self) -> Text {
  match self {
    :stone_is_gone => gone
    :no_plot => "Give the stone a plot number."
    :plot_is_taken => "Another stone has that plot number."
    :long_note => "That note is too long. Keep it to 200 characters."
    :has_changed => "This has changed since you chose it, so it hasn't been closed."
    :already_closed => "This has been closed already."
    :no_name => "A name needs a letter or a figure."
    :long_name => "That name is too long. Keep it to 40 characters."
    :name_is_gone => "No reading has the old name any more, so nothing has been changed."
    :read_by_both(plot) => "Both names have read stone {plot}, and nobody can read a stone twice. If they're two people, add a surname."
  }
}

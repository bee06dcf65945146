// Whether every placement was tried, and all the words that tell the user so.
import markup

// It's partial if a search skipped a turn or a position that's beyond the limits.
pub type Coverage = complete | partial

// A line for the report, whatever was found.
pub fn Coverage.warning(self) -> Str? {
  match self {
    :complete => none
    :partial => "Some placements were beyond the limits, and weren't tried"
  }
}

// What the program ends with, if no placement that was tried holds the part.
pub fn Coverage.empty_message(self) -> Str {
  match self {
    :complete => "no arrangement holds the part"
    :partial => "nothing was found, but some placements weren't tried"
  }
}

// What the drawing then says.
pub fn Coverage.empty_caption(self) -> Html {
  match self {
    :complete => "No arrangement holds the part."
    :partial => "Nothing was found, but some placements weren't tried."
  }
}

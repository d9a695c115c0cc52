// The state of the screen: the editor, and what the keys are doing at the moment.
import ./editor { Editor }
import ./search { Direction }

pub type Mode =
  | editing
  | new_card
  | rewording_card
  | setting_length
  | setting_hold
  | setting_start
  | correcting
  | searching
  | choosing_tape(Size)
  | help

pub data App {
  editor: Editor,
  mode: Mode = :editing,
  // What's being typed at the prompt.
  draft: Text = "",
  last_search: Text = "",
  save_problem: Text? = none,
  reopening_warning: Text? = none,
}

pub fn App.begin(edit self, mode: Mode, draft: Str = "") {
  @mode = mode
  @draft = draft
}

pub fn App.search_again(edit self, direction: Direction) {
  if not @last_search.is_empty() { @editor.find(@last_search, direction) }
}

// The state of the screen: the editor, and what the keys are doing at the moment.
import ./editor { Editor }

pub type Mode = editing | new_card | rewording_card | correcting

pub data App {
  editor: Editor,
  mode: Mode = :editing,
  // What's being typed at the prompt.
  draft: Text = "",
  save_problem: Text? = none,
}

pub fn App.begin(edit self, mode: Mode, draft: Str = "") {
  @mode = mode
  @draft = draft
}

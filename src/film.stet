// The film as its maker has written it, and the changes that can be made to it.
import ./clip { Settings }
import ./cuts { Cut, Material }
import ./hold { Hold, Holds, hold_on }
import ./item { Item, Place }
import ./length { Length }
import ./tape { Tape, Token }
import ./timecode { Start }

// Corrections and starting timecodes are kept beside the transcripts, where the code that cuts
// can't see them.
pub data Film {
  tapes: Frozen<List<Tape>>,
  items: List<Item> = [],
  corrections: Map<Place, Text> = Map(),
  holds: Holds = Map(),
  settings: Settings = Settings {},
  // These go by the tape's name, so that one is kept while its transcript is missing.
  starts: Map<Text, Start> = Map(),
}

// Replaces the items `from..to`.
pub data Splice { from: Size, to: Size, items: List<Item> = [] }

// A none takes away the word's correction, its hold or the tape's starting timecode.
pub type Change =
  | splice(Splice)
  | correct(Place, Text?)
  | set_hold(Place, Length?)
  | configure(Settings)
  | set_start(tape: Text, Start?)

pub fn Film.new(take tapes: List<Tape>) -> Film { Film { tapes: Frozen.of(tapes) } }

// Every word and pause in the film is one that its tape has.
pub spec fn Film.is_on_its_tapes(self) -> Bool { are_on_tapes(@items, @tapes.value) }

pub spec fn are_on_tapes(items: [Item], tapes: [Tape]) -> Bool {
  every item in items {
    if item is :footage(place) {
      place.tape < tapes.size and place.token < tapes[place.tape].tokens.size
    }
  }
}

pub fn Film.cuts(self) -> List<Cut> {
  cuts.list(Material { items: @items, tapes: @tapes.value, holds: @holds, settings: @settings })
}

pub fn Film.hold(self, place: Place) -> Hold? { hold_on(@holds, place) }

// Returns how many frames after timecode zero this tape begins.
pub fn Film.first_frame(self, tape: Size) -> Size {
  start = @starts.get(@tapes.value[tape].name) else return 0
  @settings.rate.frame_at(start)
}

// Writes a frame of one tape in that tape's own timecode.
pub fn Film.timecode_on(self, tape: Size, frame: Size) -> Text {
  @settings.rate.timecode(@first_frame(tape) + frame)
}

// Returns the change that undoes this one.
pub fn Film.apply(edit self, change: Change) -> Change {
  claim turns_into(old self, change, self)
  claim turns_into(self, result, old self)
  claim if change is :correct(_, _) { @cuts() == (old self).cuts() }

  match change {
    :splice(splice) => {
      removed = copy @items[splice.from..splice.to]
      @items = @items[..splice.from] + splice.items + @items[splice.to..]
      :splice(Splice { from: splice.from, to: splice.from + splice.items.size, items: removed })
    }
    :correct(place, text) => {
      previous = @corrections.swap_remove(place)
      if text is some(corrected) { @corrections[place] = corrected }
      :correct(place, previous)
    }
    :set_hold(place, hold) => {
      previous = @holds.swap_remove(place)
      if hold is some(seconds) { @holds[place] = seconds }
      :set_hold(place, previous)
    }
    :configure(settings) => :configure(replace(edit @settings, settings))
    :set_start(name, start) => {
      previous = @starts.swap_remove(name)
      if start is some(typed) { @starts[name] = typed }
      :set_start(name, previous)
    }
  }
}

// The change fits the film `before`, and `after` is all that it makes of it.
pub spec fn turns_into(before: Film, change: Change, after: Film) -> Bool {
  match change {
    :splice(splice) => splice.from <= splice.to <= before.items.size
      and after.items == before.items[..splice.from] + splice.items + before.items[splice.to..]
      and after == Film { ..before, items: after.items }
    :correct(place, text) => after == Film { ..before, corrections: after.corrections }
      and every other: Place {
        after.corrections.get(other)
          == if other == place { text } else { before.corrections.get(other) }
      }
    :set_hold(place, hold) => after == Film { ..before, holds: after.holds }
      and every other: Place {
        after.holds.get(other) == if other == place { hold } else { before.holds.get(other) }
      }
    :configure(settings) => after == Film { ..before, settings }
    :set_start(name, start) => after == Film { ..before, starts: after.starts }
      and every other: Text {
        after.starts.get(other) == if other == name { start } else { before.starts.get(other) }
      }
  }
}

// `apply` claims that the change it returns turns the film `after` back into the one `before`. So
// applying that change gives the very same film, and no other.
pub proof fn undoing_restores_the_film(before: Film, after: Film, undo: Change, undone: Film) {
  require turns_into(after, undo, before), turns_into(after, undo, undone)

  claim undone == before
}

pub fn Film.token(self, place: Place) -> read Token { @tapes.value[place.tape].tokens[place.token] }

// Returns the word as it has been corrected, or none for a pause.
pub fn Film.word(self, place: Place) -> Text? {
  :word(heard) = @token(place).sound else return none
  @corrections.get(place) else heard
}

// Returns an item as it's written in the text. A blank word still has footage, so it gets a mark.
pub fn Film.text_of(self, item: Item) -> Text {
  match item {
    :card(card) => card.text
    :footage(place) => {
      word = @word(place) else return pause_text(@token(place))
      if word.is_empty() { "_" } else { word }
    }
  }
}

fn pause_text(pause: Token) -> Text {
  tenths = (pause.end - pause.start + 50) / 100
  "[{tenths / 10}.{tenths % 10}s]"
}

pub fn Film.text_between(self, from: Size, to: Size) -> Text {
  @items[from..to].map(item => @text_of(item)).join(" ")
}

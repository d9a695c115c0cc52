// Writes the timeline as a CMX 3600 edit decision list, which a video editor can import.
import ./cut_sheet
import ./cuts { Cut }
import ./film { Film }
import ./timeline { Event }

pub fn write(film: Film) -> Text {
  list = film.cuts()
  rate = film.settings.rate
  var text = "TITLE: papercut\nFCM: {if rate.dropped > 0 { "DROP" } else { "NON-DROP" }} FRAME\n"
  if problem(film, list) is not none { return text }

  for index, event in timeline.events(film, list) {
    text.add("\n{(index + 1).zero_pad(3)}  {describe(film, list[event.cut], event).join("\n")}\n")
  }

  text
}

// Returns why the file has to go without its events, if it does.
pub fn problem(film: Film, list: [Cut]) -> Text? {
  claim (result is none) == every event in timeline.events(film, list) {
    every frame in [
      event.source.start,
      event.source.stop,
      event.in_film.start,
      event.in_film.stop,
    ] {
      film.settings.rate.is_under_24_hours(frame)
    }
  }

  rate = film.settings.rate
  for event in timeline.events(film, list) {
    if not rate.is_under_24_hours(event.source.stop) and list[event.cut].shot is :clip(clip) {
      name = film.tapes.value[clip.tape].name
      return "clip {event.cut + 1} reaches 24 hours by the timecode of {name}"
    }

    if not rate.is_under_24_hours(event.in_film.stop) {
      return "the film's length reaches 24 hours"
    }
  }

  none
}

fn describe(film: Film, cut: Cut, event: Event) -> List<Text> {
  frames = [event.source.start, event.source.stop, event.in_film.start, event.in_film.stop]
  times = frames.map(frame => film.settings.rate.timecode(frame)).join(" ")
  clip = match cut.shot {
    :clip(played) => played
    :card(card) => return ["BL       V     C        {times}", "* TITLE CARD: {card.text}"]
  }

  var lines: List<Text> = [
    "AX       AA/V  C        {times}",
    "* FROM CLIP NAME: {film.tapes.value[clip.tape].name}",
  ]

  for warning in cut_sheet.warnings(clip) { lines.push("* CHECK: {warning}") }
  lines
}

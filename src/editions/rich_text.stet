// Turns the stretches of a clue or the note into HTML.
import markup
import /src/italics { Stretch }

// How the text around the stretches is set.
pub type Surroundings = upright | italic

// Among italics, the setter's own italics are set upright, so that they still stand out.
pub fn as_html(stretches: [Stretch], surroundings: Surroundings = :upright) -> Html {
  parts: List<Html> = stretches.map(stretch => match (stretch.is_italic, surroundings) {
    (false, _) => "{stretch.text}"
    (true, :upright) => "<i>{stretch.text}</i>"
    (true, :italic) => "<i style='font-style: normal'>{stretch.text}</i>"
  })

  "{parts}"
}

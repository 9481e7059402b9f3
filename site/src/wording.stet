// How the page writes a size, names a bowl and links to a potter.
import ../../share/bowl { Measurement }

pub fn size_text(size: Measurement) -> Text { "{size.height} × {size.width}" }

pub fn bowl_name(potter: Str, number: Int) -> Text { "{potter}, bowl {number}" }

// What a screen reader calls a bowl's button, as in "Add bowl 4 for ann".
pub fn button_label(verb: Str, potter: Str, number: Int) -> Text {
  "{verb} bowl {number} for {potter}"
}

pub view ScorecardLink(contest_id: Str, potter_id: Str, name: Str, ...a) {
  <a href="/contests/{contest_id}/potters/{potter_id}" ...>{name}</a>
}

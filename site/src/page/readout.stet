// The figures beside the map.
import ../rules/figures { Meters }
import ../rules/narration
import ./session

// Writes a height with its sign, and with a true minus.
pub fn signed_meters(meters: Meters) -> Text {
  if meters > 0 { "+{meters} m" } else if meters < 0 { "−{-meters} m" } else { "0 m" }
}

pub view Readout() {
  live figures = session.figures

  <dl class="figures">
    <div><dt>"Sea level"</dt><dd id="sea-level">{signed_meters(@figures.sea_level)}</dd></div>
    <div><dt>"Ice"</dt><dd id="ice">"{(@figures.ice / 1000 * 1000).with_commas()} km³"</dd></div>
    <div><dt>"Deepest hollow"</dt><dd id="hollow">{signed_meters(@figures.hollow)}</dd></div>
    <div><dt>"Highest bulge"</dt><dd id="bulge">{signed_meters(@figures.bulge)}</dd></div>
    <div><dt>"Lakes"</dt><dd id="lakes">{narration.in_hundreds(@figures.lakes)}</dd></div>
  </dl>
}

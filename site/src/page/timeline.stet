// Says whether the two places are joined.
import ../rules/crossing { Crossing }
import ../rules/survey { Cover }
import ./session

table cover_name(cover: Cover) -> Str {
  :land => "grass"
  :ice  => "the ice"
  :sea  => "the sea"
  :lake => "a lake"
}

fn verdict(crossing: Crossing) -> Text {
  match crossing {
    :joined(_) =>
      "A and B are joined by land, {crossing.kilometers().with_commas()} km apart on foot"
    :covered(end, by) => "{end.letter} is under {cover_name(by)}"
    :parted => "There's no dry path from A to B"
  }
}

pub view Timeline() {
  <section class="timeline" aria-label="Timeline">
    <header>
      <p id="verdict" class.joined={session.crossing is :joined(_)}>{verdict(session.crossing)}</p>
    </header>
  </section>
}

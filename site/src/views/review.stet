// What takes the place of the controls while a show is on.
import icons { Icon }
import ./portrait { Portrait }
import ../rules/band { band_size }
import ../rules/layout { Stars }
import ../rules/show { Show }
import ../rules/words
import ../state/planner
import ../state/theater

pub view RollCall(show: Show) {
  <section class="panel roll-call">
    <h2>"The band"</h2>
    <ol>
      for trip in show.performance.trips key trip.musician {
        <li class.replaying={show.scene == :replay(trip)}>
          <Portrait musician={trip.musician}/>
          <p>
            <b style.color={trip.musician.color}>{trip.musician.nickname}</b>
            " {words.whereabouts(show, trip)}"
          </p>
          if show.has_result() and trip.is_seated() {
            <Icon name={icons.check}/>
          } else if show.has_result() {
            <button
              class="icon"
              aria-label="Replay {trip.musician.nickname}'s miss"
              on.click={theater.replay(trip)}
            >
              <Icon name={icons.rotate_ccw}/>
            </button>
          }
        </li>
      }
    </ol>
  </section>
}

pub view Verdict(show: Show) {
  <section class="panel verdict">
    <div role="status">
      if not show.has_result() {
        <h2>"Silence, please!"</h2>
        <p>"It's in Olga's hands now."</p>
      } else {
        <h2>"{band_size - show.performance.misses().size} of {band_size} seated"</h2>
        <p>{words.verdict(show)}</p>
      }
    </div>
    if not show.has_result() {
      <button on.click={theater.skip()}>"Skip to the result"</button>
    } else {
      if show.stars() > 0 and planner.bill.get(Int(show.act) + 1) is some(next) {
        <button on.click={theater.go_to(next)}>"Next act" <Icon name={icons.arrow_right}/></button>
      }
      <StarRating stars={show.stars()}/>
    }
  </section>
}

pub view StarRating(stars: Stars) {
  <span class="stars" role="img" aria-label={stars.with_noun("star", "stars")}>
    for star in 1..=3 { <span class.earned={star <= stars}>"★"</span> }
  </span>
}

// What takes the place of the controls while a show is on.
import ./portrait { Portrait }
import ../rules/acts { Stars }
import ../rules/band { band_size }
import ../rules/show { Show }
import ../rules/words
import ../state/theater

pub view RollCall(show: Show) {
  <section class="panel roll-call">
    <h2>"The band"</h2>
    <ol>
      for trip in show.performance.trips key trip.musician {
        <li>
          <Portrait musician={trip.musician}/>
          <p>
            <b style.color={trip.musician.color}>{trip.musician.nickname}</b>
            " {words.whereabouts(show, trip)}"
          </p>
        </li>
      }
    </ol>
  </section>
}

pub view Verdict(show: Show) {
  <section class="panel verdict">
    <div role="status">
      if show.scene == :flying {
        <h2>"Silence, please!"</h2>
        <p>"It's in Olga's hands now."</p>
      } else {
        <h2>"{band_size - show.performance.misses().size} of {band_size} seated"</h2>
        <p>{words.verdict(show)}</p>
      }
    </div>
    if show.scene == :flying {
      <button on.click={theater.skip()}>"Skip to the result"</button>
    } else {
      <StarRating stars={show.stars()}/>
    }
  </section>
}

pub view StarRating(stars: Stars) {
  <span class="stars" role="img" aria-label={stars.with_noun("star", "stars")}>
    for star in 1..=3 { <span class.earned={star <= stars}>"★"</span> }
  </span>
}

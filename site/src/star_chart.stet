import icons { Icon }
import ./game
import ./rules/tally { Star }

live earned = Star.all.filter(star => game.piano.tally.has_earned(star))

pub view StarChart() {
  <ul class="stars" aria-label="Gold stars">
    for star in Star.all {
      <li class.earned={@earned.has(star)}>
        <span role="img" aria-label={if @earned.has(star) { "Earned" } else { "Not yet" }}>
          <Icon name={icons.star}/>
        </span>
        {star.task}
      </li>
    }
  </ul>
}

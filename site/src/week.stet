// A button for each day of the week, with its stars on the chart.
import icons { Icon }
import ./game
import ./rules/day { Day }
import ./saved_chart

pub view Week() {
  <nav class="week" aria-label="The week">
    for day in Day.all {
      stars = saved_chart.best.stars_on(day)
      <button
        type="button"
        aria-label="{day.label}, {if stars == 0 { "not home yet" } else { stars.with_noun("star", "stars") }}"
        aria-current={game.piano.day == day}
        on.click={game.start(day)}
      >
        <span>{day.label[..3]}<span class="rest">{day.label[3..]}</span></span>
        <span class="best" class.unearned={stars == 0}>
          <Icon name={icons.star}/>
          if stars > 0 { "{stars}" }
        </span>
      </button>
    }
  </nav>
}

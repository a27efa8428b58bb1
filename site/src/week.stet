// A button for each day of the week.
import ./game
import ./rules/day { Day }

pub view Week() {
  <nav class="week" aria-label="The week">
    for day in Day.all {
      <button
        type="button"
        aria-label={day.label}
        aria-current={game.piano.day == day}
        on.click={game.start(day)}
      >
        <span>{day.label[..3]}<span class="rest">{day.label[3..]}</span></span>
      </button>
    }
  </nav>
}

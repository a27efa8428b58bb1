// The day's job, and how much of it is done.
import icons { Icon }
import ./rules/day { Day }
import ./rules/job { target_of }
import ./rules/layout { ticks_per_second }

table task_of(day: Day) -> Str {
  :monday    => "Lure him home to his cage"
  :tuesday   => "Make the top three hammers strike together"
  :wednesday => "Muffle 12 notes in a row"
  :thursday  => "Sit him on the 15th hammer with 100 seeds"
  :friday    => "Have him sneeze 100 seeds toward the bass"
}

fn score_of(day: Day, progress: Size) -> Text {
  target = target_of(day)
  match day {
    :monday | :tuesday => "{progress} of {target} times"
    :wednesday => "{progress} of {target} notes"
    :thursday => "{progress / ticks_per_second} of {target / ticks_per_second} seconds"
    :friday => "{progress} of {target} hammers hit"
  }
}

pub view JobCard(day: Day, progress: Size, is_latched: Bool) {
  <section class="job" class.done={not is_latched} aria-label="Today's job">
    <p><strong>"{day.label}: "</strong>{task_of(day)}</p>
    if day != :monday {
      <p class="score">
        <Icon name={if is_latched { icons.lock } else { icons.lock_open }}/>
        <progress aria-hidden="true" max={target_of(day)} value={progress}></progress>
        "{score_of(day, progress)}, {if is_latched { "latched" } else { "unlatched" }}"
      </p>
    }
  </section>
}

// The dialog for choosing an evening, a week at a time.
import icons { Icon }
import widgets/dialog
import ../game
import ../progress
import ../rules/calendar { Night }
import ./stars { Stars }

pub view WeekDialog(on.close) {
  var week = calendar.week_of(game.service.evening.number)

  <dialog.Dialog aria-label="Evenings" on.close={on.close()}>
    <div class="weeks">
      <button
        class="ghost icon"
        aria-label="Previous week"
        disabled={@week == 1}
        on.click={@week -= 1}
      >
        <Icon name={icons.chevron_left}/>
      </button>
      <h2 aria-live="polite">"Week {@week} of the power cut"</h2>
      <button
        class="ghost icon"
        aria-label="Next week"
        disabled={@week == calendar.weeks}
        on.click={@week += 1}
      >
        <Icon name={icons.chevron_right}/>
      </button>
    </div>
    <div class="nights">
      for night in Night.all {
        number = calendar.number_of(@week, night)
        <button
          id="night-{night.name}"
          class="plain"
          aria-current={number == game.service.evening.number}
          on.click={
            progress.open(number)
            on.close()
          }
        >
          <strong>{night.title}</strong>
          <small>"{night.tickets} tickets"</small>
          <Stars count={progress.logbook.best_stars(number)}/>
        </button>
      }
    </div>
    <footer>
      <button
        disabled={progress.go.play.steps.is_empty()}
        on.click={if await progress.start_over() { await on.close() }}
      >
        <Icon name={icons.rotate_ccw}/>
        "Restart this evening"
      </button>
      <button class="primary" autofocus on.click={on.close()}>"Back to work"</button>
    </footer>
  </dialog.Dialog>
}

// The title, and how the evening is going.
import icons { Icon }
import ../game
import ../rules/service { walkouts_to_close }
import ../sound
import ../wording
import ./help { HelpDialog }
import ./order_pad
import ./week { WeekDialog }

type Panel = week | help

pub view Header() {
  var panel: Panel? = none
  live evening = game.service.evening

  action close_panel() {
    restart if running

    @panel = none
    await next_draw()
    order_pad.focus()
  }

  <header>
    <h1>"Nine Keys " <em>"Still Lit"</em></h1>
    <button id="evening" class="ghost small" aria-haspopup="dialog" on.click={@panel = :week}>
      {wording.evening_name(@evening.number)}
      <Icon name={icons.chevron_down}/>
    </button>
    <dl>
      <div>
        <dt><Icon name={icons.utensils}/>"Fed"</dt>
        <dd id="fed">"{game.service.fed()}" <small>" of {@evening.tickets.size}"</small></dd>
      </div>
      <div>
        <dt><Icon name={icons.coins}/>"Takings"</dt>
        <dd id="takings">
          "{game.service.takings()}" <small>" · chef {@evening.chef_takings()}"</small>
        </dd>
      </div>
      <div class.is-worrying={game.service.walkouts() > 0}>
        <dt><Icon name={icons.door_open}/>"Walkouts"</dt>
        <dd id="walkouts">
          "{game.service.walkouts()}"
          if not game.service.has_closed_early() { <small>" of {walkouts_to_close}"</small> }
        </dd>
      </div>
    </dl>
    <button
      class="ghost icon small"
      aria-label={if sound.is_muted { "Turn sound on" } else { "Turn sound off" }}
      on.click={
        sound.toggle()
        order_pad.focus()
      }
    >
      <Icon name={if sound.is_muted { icons.volume_x } else { icons.volume_2 }}/>
    </button>
    <button class="ghost icon small" aria-label="How to play" on.click={@panel = :help}>
      <Icon name={icons.circle_question_mark}/>
    </button>
  </header>
  if @panel == :week { <WeekDialog on.close={close_panel()}/> }
  if @panel == :help { <HelpDialog on.close={close_panel()}/> }
}

// The title, and how the evening is going.
import icons { Icon }
import ../game
import ../rules/calendar
import ../rules/service { walkouts_to_close }

pub view Header() {
  live evening = game.service.evening

  <header>
    <h1>"Nine Keys " <em>"Still Lit"</em></h1>
    <p class="night">{calendar.night_of(@evening.number).title}</p>
    <dl>
      <div>
        <dt><Icon name={icons.utensils}/>"Fed"</dt>
        <dd id="fed">"{game.service.fed()}" <small>" of {@evening.tickets.size}"</small></dd>
      </div>
      <div>
        <dt><Icon name={icons.coins}/>"Takings"</dt>
        <dd id="takings">
          "{game.service.takings()}" <small>" · chef {@evening.chef_takings()}"</small>
        </dd>
      </div>
      <div class.is-worrying={game.service.walkouts() > 0}>
        <dt><Icon name={icons.door_open}/>"Walkouts"</dt>
        <dd id="walkouts">"{game.service.walkouts()}" <small>" of {walkouts_to_close}"</small></dd>
      </div>
    </dl>
  </header>
}

// What's shown when an evening is over.
import browser
import icons { Icon }
import widgets/toasts
import ../game
import ../progress
import ../rules/calendar { EveningNumber }
import ../rules/service { Service }
import ../wording
import ./bill { Bill }
import ./stars { Stars }

table headline(stars: Int) -> Str {
  0    => "Closed early"
  1    => "Open until closing"
  2    => "Everyone ate"
  else => "Toast of the town"
}

fn remark(service: Service) -> Text {
  lead = service.takings() - service.evening.chef_takings()
  match service.stars() {
    0 => "Too many left hungry, and word got around. The chef's plan shows one way through."
    1 => "Feed every table for a second star."
    2 => "Take {(-lead).with_noun("more coin")} for the third star. Longer names pay more."
    _ if lead == 0 => "You matched the chef to the coin."
    else => "You beat the chef by {lead.with_noun("coin")}."
  }
}

// This gives away no answers, so that a friend can try the same evening.
fn boast(service: Service, page: Str) -> Text {
  number = service.evening.number
  stars = "★".repeat(service.stars()) + "☆".repeat(3 - service.stars())
  """
    Nine Keys Still Lit: {wording.evening_name(number)}
    {stars} {service.fed()} of {service.evening.tickets.size} fed, {service.takings().with_noun("coin")}
    {page}{progress.link_to(number)}
    """
}

action share() {
  skip if running

  if await Clipboard.write(boast(game.service, window.origin + window.location.pathname)) {
    toasts.show("Copied, with a link to this evening.", kind: :success)
  } else {
    toasts.show("This browser wouldn't copy it.", kind: :error)
  }
}

pub view Closing() {
  live stars = game.service.stars()
  live night = calendar.night_of(game.service.evening.number)
  live week = calendar.week_of(game.service.evening.number)
  live next = EveningNumber.of(game.service.evening.number + 1)

  <section class="closing" aria-labelledby="headline">
    <div class="summary">
      <div class="award"><Stars count={@stars}/></div>
      // The focus comes here and not to a button, so that an extra Enter doesn't skip the bill.
      <h2 id="headline" tabindex="-1" autofocus>{headline(@stars)}</h2>
      <p id="totals">
        "You took {game.service.takings().with_noun("coin")}, "
        "and the chef's plan takes {game.service.evening.chef_takings()}."
      </p>
      <p id="remark">{remark(game.service)}</p>
      <div class="choices">
        if @next is some(number) {
          <button class.primary={@stars > 0} on.click={progress.open(number)}>
            if @night == :club {
              "On to week {calendar.week_of(number)}'s supper club"
            } else {
              "On to {calendar.night_of(number).title}"
            }
            <Icon name={icons.arrow_right}/>
          </button>
        } else if @night == :club {
          <p>"That was the year's last supper club."</p>
        } else {
          <p>"That was the year's last evening. The lights come back on tomorrow."</p>
        }
        if @night == :sunday {
          <button class="club" on.click={progress.open(calendar.number_of(@week, :club))}>
            <Icon name={icons.heart}/>
            "This week's supper club"
          </button>
        }
        <button class.primary={@stars == 0} on.click={_ = await progress.start_over()}>
          <Icon name={icons.rotate_ccw}/>
          "Play it again"
        </button>
        <button on.click={share()}><Icon name={icons.share_2}/>"Copy result"</button>
      </div>
    </div>
    <Bill/>
  </section>
}

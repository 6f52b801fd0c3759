import icons { Drawing, Icon }
import widgets/dialog

pub view HelpDialog(on.close) {
  <dialog.Dialog aria-labelledby="help-title" style.width="42rem" on.close={on.close()}>
    <h2 id="help-title" tabindex="-1" autofocus>"The power's out, and dinner is on"</h2>
    <ul>
      <Rule icon={icons.keyboard} title="Name a dish with the nine lit keys.">
        "Serve any of the tables. Letters can repeat, but no dish can. You can leave off “soup”, "
        "“sauce”, “cheese” or “bean” if the ticket says it, so TOMATO does for a soup."
      </Rule>
      <Rule icon={icons.plug} title="Move up to two plugs before each order.">
        "Drag one to a dark key, or type your dish and press Enter to pick which keys to give up. "
        "Each ticket counts the dishes that are lit now, and those in reach of two moves."
      </Rule>
      <Rule icon={icons.flame} title="Watch the candles.">
        "There's no clock, but each order burns the other tables' candles down. A diner whose "
        "candle goes out leaves, and three walkouts close the restaurant."
      </Rule>
      <Rule icon={icons.coins} title="A dish pays a coin a letter.">
        "Critics pay double, so look at who's at the door and plan for a long name."
      </Rule>
      <Rule icon={icons.heart} title="At the supper club, regulars want their usual.">
        "It's kept for them until they leave, and takes more than two moves to light. Watch the "
        "bookings, and move plugs ahead. Asking the chef about a regular costs no hint."
      </Rule>
      <Rule icon={icons.star} title="Earn three stars.">
        "Last until closing, feed everyone, and take as much as the chef. It can always be done."
      </Rule>
    </ul>
    <p class="shortcuts wide-only">
      <span><kbd>"Enter"</kbd> " serve"</span>
      <span><kbd>"Space"</kbd> " move a plug"</span>
      <span><kbd>"←"</kbd><kbd>"→"</kbd> " pick a table"</span>
      <span><kbd>"Esc"</kbd> " clear"</span>
    </p>
    <footer><button class="primary" on.click={on.close()}>"Back to work"</button></footer>
  </dialog.Dialog>
}

view Rule(icon: Drawing, title: Str, children: view()) {
  <li>
    <Icon name={icon}/>
    <div><strong>{title}</strong> children()</div>
  </li>
}

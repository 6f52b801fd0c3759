// The dishes that have gone out tonight, which can't be served again.
import ../game
import ../wording

pub view Chalkboard() {
  live fed = game.service.departures.filter(left => left.meal is not none)

  <aside aria-labelledby="served">
    <h2 id="served">"Served tonight"</h2>
    if @fed.is_empty() { <p>"Nothing yet. No dish can go out twice."</p> }
    <ol>
      for left in @fed key left.diner.number {
        meal = left.meal else continue
        <li><span>{wording.sentence_case(meal.label)}</span> " " <b>"{left.coins()}"</b></li>
      }
    </ol>
  </aside>
}

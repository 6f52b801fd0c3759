// The table of every ticket, with what the player served and what the chef would have.
import fields { Fields }
import extra/data_table
import ../game
import ../rules/bill { Line }
import ../wording { capital, sentence_case }

data Row {
  number: Int,
  ticket: Text,
  is_regular: Bool,
  dish: Text,
  coins: Int,
  chef_moves: Text,
  chef_dish: Text,
  chef_coins: Int,
}

Row is Fields

const columns = [
  data_table.column("ticket", "Ticket", sortable: false),
  data_table.column("dish", "You served", sortable: false),
  data_table.column("coins", "Coins", sortable: false, numeric: true),
  data_table.column("chef_dish", "The chef's plugs and dish", sortable: false),
  data_table.column("chef_coins", "Coins", sortable: false, numeric: true),
]

fn row(line: Line) -> Row {
  (dish, coins) = match line.outcome {
    :fed(meal) => (sentence_case(meal.label), line.ticket.price(meal))
    :walked_out => (Text("Walked out"), 0)
    :not_reached => (Text("—"), 0)
  }

  moves = line.chef_moves.map(move => "{capital(move.from)} to {capital(move.to)}")
  Row {
    number: line.number,
    ticket: wording.ticket_name(line.ticket) + (if line.ticket.is_critic { " ×2" } else { "" }),
    is_regular: line.ticket.is_regular(),
    dish,
    coins,
    chef_moves: if moves.is_empty() { "no moves" } else { moves.join(", ") },
    chef_dish: sentence_case(line.chef_answer.label),
    chef_coins: line.ticket.price(line.chef_answer),
  }
}

pub view Bill() {
  live rows = bill.lines(game.service).map(row)
  live table = data_table.table(@rows, it => "{it.number}", columns)

  <div class="bill">
    <data_table.Table table={@table} label="The evening's bill" cards={false}>
      view cell(line, field) {
        // The moves share their dish's cell, since a phone has no room for a sixth column.
        if field == "chef_dish" { <small class="chef-moves">{line.chef_moves}</small> " " }
        <span
          class="is-{field}"
          class.is-regular={line.is_regular}
          class.is-unpaid={line.coins == 0}
          class.is-ahead={line.coins > line.chef_coins}
        >
          {@table.cell_text(line, field)}
        </span>
      }
    </data_table.Table>
  </div>
}

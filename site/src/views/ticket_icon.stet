import icons { Drawing, Icon }
import ../rules/craving { Craving }
import ../rules/evening { Ticket }

table drawing(craving: Craving) -> Drawing {
  :fruit     => icons.apple
  :vegetable => icons.carrot
  :fish      => icons.fish
  :hot       => icons.flame
  :sweet     => icons.cake_slice
  :drink     => icons.cup_soda
  :meat      => icons.drumstick
  :cold      => icons.snowflake
  :baked     => icons.croissant
  :herb      => icons.sprout
  :breakfast => icons.egg_fried
  :green     => icons.leafy_green
  :seafood   => icons.shrimp
  :italian   => icons.pizza
  :bar       => icons.martini
  :cheese    => icons.milk
  :red       => icons.cherry
  :sauce     => icons.droplet
  :asian     => icons.soup
  :fried     => icons.cooking_pot
  :pasta     => icons.utensils_crossed
  :grain     => icons.wheat
  :french    => icons.wine
  :nut       => icons.nut
  :soup      => icons.soup
}

pub view TicketIcon(ticket: Ticket, ...svg) {
  <Icon name={if ticket.want is :craving(craving) { drawing(craving) } else { icons.heart }} .../>
}

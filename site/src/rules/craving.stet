// The broad things that diners ask for. The names of the cases are the ones that menu.txt uses.
pub table Craving | wording: Str           | first_night: Int {
  fruit           | "a fruit"              | 1
  vegetable       | "a vegetable"          | 1
  fish            | "a fish"               | 1
  hot             | "something hot"        | 1
  sweet           | "something sweet"      | 1
  drink           | "a drink"              | 1
  meat            | "some meat"            | 1
  cold            | "something cold"       | 2
  baked           | "something baked"      | 2
  herb            | "a herb or spice"      | 2
  breakfast       | "some breakfast"       | 2
  green           | "something green"      | 3
  seafood         | "some seafood"         | 3
  italian         | "something Italian"    | 3
  bar             | "a drink from the bar" | 3
  cheese          | "a cheese"             | 4
  red             | "something red"        | 4
  sauce           | "a sauce or dip"       | 4
  asian           | "something Asian"      | 5
  fried           | "something fried"      | 5
  pasta           | "pasta or noodles"     | 5
  grain           | "a bean or grain"      | 6
  french          | "something French"     | 6
  nut             | "a nut or seed"        | 6
  soup            | "a soup or stew"       | 7
}

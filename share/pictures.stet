// How an activity is shown to a child who may not read.

pub table Kind | label: Str | plural: Str {
  outing       | "Outing"   | "Outings"
  meal         | "Meal"     | "Meals"
  home         | "At home"  | "At home"
}

pub table Symbol | emoji: Str | label: Str {
  playground     | "🛝"       | "Playground"
  park           | "🌳"       | "Park"
  swimming       | "🏊"       | "Swimming"
  beach          | "🏖️"       | "Beach"
  library        | "📚"       | "Library"
  train          | "🚂"       | "Train"
  bus            | "🚌"       | "Bus"
  car            | "🚗"       | "Car"
  bike           | "🚲"       | "Bike"
  shops          | "🛒"       | "Shops"
  zoo            | "🦒"       | "Zoo"
  aquarium       | "🐠"       | "Aquarium"
  horse          | "🐴"       | "Horse"
  dog            | "🐕"       | "Dog"
  ducks          | "🦆"       | "Ducks"
  museum         | "🦕"       | "Museum"
  movies         | "🍿"       | "Movies"
  party          | "🎈"       | "Party"
  visit          | "🏠"       | "Visit"
  school         | "🏫"       | "School"
  haircut        | "✂️"       | "Haircut"
  ball           | "⚽"       | "Ball"
  pizza          | "🍕"       | "Pizza"
  pasta          | "🍝"       | "Pasta"
  pancakes       | "🥞"       | "Pancakes"
  sandwich       | "🥪"       | "Sandwich"
  soup           | "🍲"       | "Soup"
  rice           | "🍚"       | "Rice"
  chicken        | "🍗"       | "Chicken"
  burger         | "🍔"       | "Burger"
  fries          | "🍟"       | "Fries"
  tacos          | "🌮"       | "Tacos"
  eggs           | "🍳"       | "Eggs"
  cereal         | "🥣"       | "Cereal"
  vegetables     | "🥦"       | "Vegetables"
  fruit          | "🍎"       | "Fruit"
  ice_cream      | "🍦"       | "Ice cream"
  restaurant     | "🍽️"       | "Restaurant"
  bath           | "🛁"       | "Bath"
  painting       | "🎨"       | "Painting"
  music          | "🎵"       | "Music"
  blocks         | "🧱"       | "Blocks"
  bubbles        | "🫧"       | "Bubbles"
  baking         | "🧁"       | "Baking"
  television     | "📺"       | "Television"
  games          | "🎮"       | "Games"
  toys           | "🧸"       | "Toys"
  star           | "⭐"       | "Star"
}

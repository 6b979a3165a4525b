// What the impostor is up to in each town.
import ../rules/realm { Town }
import ./tale { Tale }

pub fn in_town(town: Town) -> Tale {
  Tale {
    setting: setting(town),
    won: "That’s the queen, wrinkles and all. Run along home, young woman.",
    lost: "The young one’s the queen. It’s kind of her to bring her mother.",
  }
}

table setting(town: Town) -> Str {
  :crownbridge => "Nan Simnel is waving from your own balcony, and doing it rather well."
  :saltmouth   => "A girl called Nan Simnel has launched a ship in your name."
  :barleywick  => "Nan Simnel, lately a goose girl, is judging the marrows as queen."
  :fleecing    => "Nan Simnel has ordered forty yards of scarlet, on your account."
  :nunsford    => "Nan Simnel has asked the Abbess to crown her again, just to be safe."
  :eelmarsh    => "Nan Simnel is holding court on a punt, and has knighted an eel catcher."
  :tinhollow   => "Nan Simnel has a tin crown, and has given everyone Monday off."
  :ravenscar   => "The Baron has found a queen who agrees with him. Her name is Nan Simnel."
  :high_cold   => "Nan Simnel got here first, and has been given the warm chair."
}

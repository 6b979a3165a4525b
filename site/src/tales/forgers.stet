// Where each town's forger works, and what people say when they're told to seize him. Nobody here
// names Nan, since a forger can be found before she is heard of.
import ../rules/realm { Town }
import ./tale { Tale }

pub fn in_town(town: Town) -> Tale {
  match town {
    :crownbridge => Tale {
      setting: "The forger has taken the house next door to the mint, so that nobody notices the noise.",
      won: "Got him, Majesty! He says he thought this was the mint, and wants his wages.",
      lost: "Arrest him? He’s the only one in this street who gives change.",
    }
    :saltmouth => Tale {
      setting: "The forger works aboard a herring boat that has never caught a herring.",
      won: "He jumped overboard with his pockets full, Majesty. We’ll fetch him at low tide.",
      lost: "He has the queen’s picture by the barrel, and he says you’re nothing like.",
    }
    :barleywick => Tale {
      setting: "The forger is inside a haystack. It’s the one with a chimney.",
      won: "Pitchforks, all! Prod gently, and stop when it swears.",
      lost: "That’s a respectable haystack, missus. It stands everyone drinks.",
    }
    :fleecing => Tale {
      setting: "The forger hammers in the fulling mill, keeping time with the machinery.",
      won: "He hid among the flock, Majesty, but he was the only one that clinked.",
      lost: "Seize him on your word? We know when wool’s being pulled, here.",
    }
    :nunsford => Tale {
      setting: "The forger has joined the abbey as Sister Humility, and works in the crypt.",
      won: "At once, Majesty. We had wondered about the beard.",
      lost: "Sister Humility? But she’s so generous with the collection, dear.",
    }
    :eelmarsh => Tale {
      setting: "The forger has a hut on stilts, and it stands a little lower every week.",
      won: "Saw through the stilts, lads! There. Will Your Majesty have him wet, or dried?",
      lost: "Wade out there, for you? Those lights are will-o’-the-wisps. They often cough.",
    }
    :tinhollow => Tale {
      setting: "The forger is down Number Three shaft, which has been worked out for years and is doing well.",
      won: "Wind him up in the bucket, boys! Her Majesty wants a word about her chin.",
      lost: "He’s the only man who ever bought our tin. Who are you, the competition?",
    }
    :ravenscar => Tale {
      setting: "The forger rents the Baron’s dungeon by the week, with use of the fire.",
      won: "Nothing easier, Majesty. I’ll just go down and turn the key.",
      lost: "He’s in the dungeon already, woman. What more do you want?",
    }
    :high_cold => Tale {
      setting: "The forger keeps his furnace in the only house with no snow on its roof.",
      won: "We’ll all go, Majesty, and search the place. It may take us until spring.",
      lost: "Put out the one good fire in High Cold? Not for you, whoever you are.",
    }
  }
}

// What a gossip says of the forger in this town, wherever she hears it.
pub table gossip(town: Town) -> Str {
  :crownbridge => "And here’s a thing. The mint in Crownbridge shuts at six, and the hammering goes on until two."
  :saltmouth   => "And there’s a herring boat at Saltmouth that goes out empty and comes home jingling."
  :barleywick  => "And they say there’s a haystack in Barleywick that buys charcoal."
  :fleecing    => "And count the hammers at the mill in Fleecing. You’ll see six, and hear seven."
  :nunsford    => "And there’s a new nun at Nunsford who shaves, and whose alms are still warm."
  :eelmarsh    => "And there’s a man in Eelmarsh who asks you to wait while your change cools."
  :tinhollow   => "And there’s a dead shaft at Tinhollow where the ore comes up with the queen’s head on it."
  :ravenscar   => "And there’s a prisoner at Ravenscar who has his own key, and tips."
  :high_cold   => "And there’s a man in High Cold who’s warm. You don’t get that honestly."
}

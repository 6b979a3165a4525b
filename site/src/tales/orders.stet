// What needs ordering in each town, and what people say to a queen and to a stranger.
import ../rules/realm { Town }
import ./tale { Tale }

pub fn in_town(town: Town) -> [Tale; 2] {
  match town {
    :crownbridge => [
      Tale {
        setting: "You went out for a walk, and the new guard won’t let you back into the palace.",
        won: "Stand aside, you turnip! Can’t you see whose face that is?",
        lost: "The queen, is it? Third one this week. Move along, mother.",
      },
      Tale {
        setting: "Fire has broken out in Pudding Row, and a house must come down to stop it.",
        won: "You heard Her Majesty! Hooks and ropes, and start with mine!",
        lost: "Pull down a house on your say-so? Get a bucket like everyone else.",
      },
    ]
    :saltmouth => [
      Tale {
        setting: "A ship with fever aboard is making for the quay. The harbor chain must go up.",
        won: "Chain up! Queen’s orders! We’ll row their dinner out to them.",
        lost: "Close the port? I’ve a picture of the queen right here, and you’re not it.",
      },
      Tale {
        setting: "The press gang has taken a bridegroom from the church door.",
        won: "Put him back, lads, and brush the tar off him. Her Majesty’s watching.",
        lost: "And I’m the King of the Herrings. Row on, boys.",
      },
    ]
    :barleywick => [
      Tale {
        setting: "The royal granary is full and locked, and the town is hungry.",
        won: "Fetch an axe! No, fetch the key, she’s paying for the door.",
        lost: "It opens for the queen and nobody else. Nice hat, though.",
      },
      Tale {
        setting: "Two villages have met in a field, with scythes, to discuss a hedge.",
        won: "Scythes down, all of you! We’ll move the hedge, Majesty. Or share it.",
        lost: "Get out of the way, missus. This is hedge business.",
      },
    ]
    :fleecing => [
      Tale {
        setting: "The dyers have turned the river purple, and the sheep downstream with it.",
        won: "The vats move tomorrow, Majesty. Would you care for a purple lamb?",
        lost: "When the queen wants it stopped, she can come and say so.",
      },
      Tale {
        setting: "A child is to be flogged for stealing a hank of wool.",
        won: "Untie him. And give him the wool. And, yes, Majesty, my coat.",
        lost: "Only the queen can pardon him, and she’s nothing like you.",
      },
    ]
    :nunsford => [
      Tale {
        setting: "The ford is in flood, and the abbey won’t lend its ferry on a saint’s day.",
        won: "I’m sure the saint would make an exception, Majesty. Oars!",
        lost: "We are all queens in heaven, dear. Down here, you wait.",
      },
      Tale {
        setting: "They are about to duck a widow for a witch, because her cheeses never fail.",
        won: "Lift her out, gently. It’s a royal cheese now.",
        lost: "Says she’s the queen! Fetch another stool.",
      },
    ]
    :eelmarsh => [
      Tale {
        setting: "The tide is over the dike, and every hand is needed now.",
        won: "The queen’s in the mud with a spade! Are you going to stand there?",
        lost: "We’ll finish our supper first, whoever you are.",
      },
      Tale {
        setting: "The ferryman’s toll has risen to one boot in every pair.",
        won: "He’ll give them all back, Majesty. It may take a while to match them.",
        lost: "Queens ride free. You’re one boot, same as anyone.",
      },
    ]
    :tinhollow => [
      Tale {
        setting: "Six miners are trapped, and the master won’t stop work to dig for them.",
        won: "Every pick to the east gallery! Majesty, I can hear them knocking.",
        lost: "I’ve seen the queen. I’ve got her in my pocket. Off you go.",
      },
      Tale {
        setting: "The miners are paid in tokens, which are good only at the master’s shop.",
        won: "Real pennies from Friday, Majesty. With your own dear face on them.",
        lost: "If you were on the money, madam, you could have a say in it.",
      },
    ]
    :ravenscar => [
      Tale {
        setting: "Raiders are on the pass, and the beacon may be lit only by royal command.",
        won: "Torches! It’s herself! I’d know that nose at a mile.",
        lost: "The last one who said that just wanted to warm her hands.",
      },
      Tale {
        setting: "The Baron has shut his gate, and night is coming on.",
        won: "Open up! Never mind what he said, he’s not on any money.",
        lost: "There’s a dry ditch a mile on. Very popular with queens.",
      },
    ]
    :high_cold => [
      Tale {
        setting: "Snow has buried the next valley, and nobody wants to go and look.",
        won: "Sledges out! Fancy her coming all this way, and looking just like herself.",
        lost: "We’ve a queen already, thank you. She’s round, and lives in this sock.",
      },
      Tale {
        setting: "High Cold is still at war with a country that made peace sixty years ago.",
        won: "Over, is it? Well, if you say so, Majesty. Who won?",
        lost: "That’s just what a spy would say.",
      },
    ]
  }
}

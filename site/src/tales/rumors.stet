// What there is to overhear in each town, and what people say to a queen instead.
import ../rules/realm { Town }
import ./tale { Tale }

pub fn in_town(town: Town) -> [Tale; 2] {
  match town {
    :crownbridge => [
      Tale {
        setting: "The Lord Treasurer has a new marble staircase, and the Treasury has a new hole.",
        won: "He pays the masons out of the orphans’ fund. Everyone knows but the queen.",
        lost: "The Treasurer? A saint, Your Majesty. It’s a very humble staircase.",
      },
      Tale {
        setting: "The crowds cheer wherever you go. You would like to know what for.",
        won: "Tuppence a head, and threepence if you weep. See the Chamberlain’s man.",
        lost: "For love, Your Majesty! Hurrah. Hurrah.",
      },
    ]
    :saltmouth => [
      Tale {
        setting: "Forty ships came in last year, and the customs house counted nine.",
        won: "The rest unload at night, at the customs officer’s own back door.",
        lost: "Fog, Your Majesty. Ships are very hard to count in a fog.",
      },
      Tale {
        setting: "The Admiral reports that your fleet is the terror of the seas.",
        won: "It’s a terror to sail in. The flagship’s held together with eel glue.",
        lost: "Unsinkable, Your Majesty. Only don’t lean on it.",
      },
    ]
    :barleywick => [
      Tale {
        setting: "Your steward writes that the harvest was splendid. The people look thin.",
        won: "It was splendid. He sold it abroad, and we’re eating the thatch.",
        lost: "We’re thin from joy, Your Majesty.",
      },
      Tale {
        setting: "The royal bushel seems to hold less every year.",
        won: "The miller’s given it a false bottom. Two, since Easter.",
        lost: "It’s the barley, Your Majesty. It’s grown bigger out of respect.",
      },
    ]
    :fleecing => [
      Tale {
        setting: "The weavers have been meeting at night. They say it’s a choir.",
        won: "They mean to stop every loom at Michaelmas, unless someone lifts the wool tax.",
        lost: "A choir, Your Majesty. We sing mostly about you.",
      },
      Tale {
        setting: "Your army’s new coats dissolve in the rain.",
        won: "Half wool and half paper. The Quartermaster’s brother makes the paper.",
        lost: "It must have been foreign rain, Your Majesty.",
      },
    ]
    :nunsford => [
      Tale {
        setting: "The abbey’s statue has begun to weep, and pilgrims pay a penny to watch.",
        won: "Sister Agnes sits behind it with an onion and a length of pipe.",
        lost: "It weeps for happiness at your visit, Your Majesty.",
      },
      Tale {
        setting: "The Bishop has sent a great many letters abroad, all marked “Prayers”.",
        won: "He’s asking three kings what they’d pay for a map of our forts.",
        lost: "He’s a very prayerful man, Your Majesty. Mind the step.",
      },
    ]
    :eelmarsh => [
      Tale {
        setting: "You have paid for the same sea wall three times. You can’t find it.",
        won: "You’re looking at it. The reeve’s house. Lovely and dry in there.",
        lost: "It’s a very low wall, Your Majesty. Best seen at ebb tide.",
      },
      Tale {
        setting: "Three tax collectors have gone into the marsh, and none has come out.",
        won: "They married here. That’s one of them, with the eels. Never been happier.",
        lost: "Collectors, Your Majesty? What do they look like?",
      },
    ]
    :tinhollow => [
      Tale {
        setting: "The mine’s master swears that there has never been an accident.",
        won: "The props are rotten right along the east gallery. It’ll go by spring.",
        lost: "Safe as a cradle, Your Majesty. That rumbling is my stomach.",
      },
      Tale {
        setting: "Someone here is buying a great deal of tin, and a small amount of gold paint.",
        won: "The smith’s making crowns. He says there may be a call for a spare.",
        lost: "It’s for spoons, Your Majesty. Loyal spoons.",
      },
    ]
    :ravenscar => [
      Tale {
        setting: "The Baron says that his six hundred pikemen are for keeping off crows.",
        won: "They march when the snow melts. He’s measured your throne for a cushion.",
        lost: "Shocking crows we get here, Your Majesty.",
      },
      Tale {
        setting: "The garrison draws pay for two hundred. You have seen the same sentry four times.",
        won: "There’s eleven of them. They run round the back and change hats.",
        lost: "Brothers, Your Majesty. It’s a large family.",
      },
    ]
    :high_cold => [
      Tale {
        setting: "No petition has come from High Cold in years. Your council calls that contentment.",
        won: "We send one every spring. The courier lights his pipe with it.",
        lost: "We want for nothing, Your Majesty. We like the wolves.",
      },
      Tale {
        setting: "You have come all this way to learn what people really think of you.",
        won: "The queen? Means well, they say. I hope she’s got someone to talk to.",
        lost: "We think of nothing but your glory, Your Majesty. All day.",
      },
    ]
  }
}

// How people judge a face. These functions are given the coins in a purse and nothing else, so they
// can't know who is really the queen, or what has been struck in the capital.
import ./coinage { Coin }
import ./face { Face, Percent, likeness }

// The least likeness at which someone takes a face for the one on a penny.
pub const recognition = 80

pub fn passes_for(coin: Coin, face: Face) -> Bool { likeness(coin.portrait, face) >= recognition }

// Which coin someone holds up beside a face, and how like the face it is.
pub data Match { position: Size, likeness: Percent }

pub fn closest(coins: [Coin], face: Face) -> Match? {
  claim (result is none) == coins.is_empty()
  claim if result is some(best) {
    best.position < coins.size
      and best.likeness == likeness(coins[best.position].portrait, face)
      and every coin in coins { likeness(coin.portrait, face) <= best.likeness }
  }

  var best: Match? = none
  for position, coin in coins {
    next = Match { position, likeness: likeness(coin.portrait, face) }
    if best is some(held) and held.likeness >= next.likeness { continue }
    best = next
  }

  best
}

pub fn recognizes(coins: [Coin], face: Face) -> Bool {
  claim result == any coin in coins { likeness(coin.portrait, face) >= 80 }

  coins.any(coin => passes_for(coin, face))
}

pub type Backing = queen | impostor | neither

pub fn backing(coins: [Coin], queen: Face, impostor: Face) -> Backing {
  claim (result == :queen) == is_closer(coins, queen, impostor)
  claim (result == :impostor) == is_closer(coins, impostor, queen)

  for_queen = closest(coins, queen) else return :neither
  for_impostor = closest(coins, impostor) else return :neither
  if for_queen.likeness == for_impostor.likeness { return :neither }
  if for_queen.likeness > for_impostor.likeness { :queen } else { :impostor }
}

// Some coin is more like `face` than any coin is like `other`.
spec fn is_closer(coins: [Coin], face: Face, other: Face) -> Bool {
  any held in coins {
    every coin in coins {
      likeness(held.portrait, face) > likeness(coin.portrait, other)
    }
  }
}

// Being the true queen is no help: if the two change faces, the witness changes sides.
pub proof fn witnesses_are_impartial(coins: [Coin], a: Face, b: Face) {
  claim (backing(coins, a, b) == :queen) == (backing(coins, b, a) == :impostor)
}

// Nobody who carries a woman's exact portrait swears against her.
pub proof fn a_true_portrait_never_loses(coins: [Coin], queen: Face, impostor: Face) {
  claim if coins.any(coin => coin.portrait == queen) {
    recognizes(coins, queen) and backing(coins, queen, impostor) != :impostor
  }
}

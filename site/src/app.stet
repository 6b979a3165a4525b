import ./art/penny { Cameo, Penny, SharedShapes }
import ./rules/coinage { Coin, mothers_coin }
import ./rules/face { Face }

view Page() {
  <SharedShapes/>
  <main class="gallery">
    for wear in [0, 5, 10, 15, 20] { <Cameo face={Face.even(wear)} label="A queen"/> }
    for number in 1..=5 {
      <Penny coin={Coin { number, year: 1496 + 5 * number, portrait: Face.even(5 * number - 5) }}/>
    }
    <Penny coin={mothers_coin}/>
    <Cameo face={Face.even(12)} label="A traveler" headwear={:hood}/>
    <Cameo face={Face.even(1)} label="An impostor" headwear={:garland}/>
  </main>
}

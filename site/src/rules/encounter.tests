import random
import ./coinage { Coinage, mothers_coin }

// Everyone in Saltmouth starts with the late queen's pennies and no others.
fn meeting(purpose: Purpose, queen: Face, impostor: Face = Face.even(0)) -> (Outcome, Int) {
  var rng = random.new(1)
  purse = Purse(Coinage(), :saltmouth, :earner, edit rng)
  encounter = Encounter { purpose, habit: :earner, purse, queen, impostor }
  (encounter.outcome(), encounter.renown())
}

const known = mothers_coin.portrait
const unknown = Face.even(3)

expect meeting(:command, known) == (:won, 10)
expect meeting(:command, unknown) == (:lost, 0)
expect meeting(:arrest, known, impostor: known) == (:won, 20)
expect meeting(:arrest, unknown) == (:lost, 0)
expect meeting(:overhear, known) == (:lost, 0)
expect meeting(:overhear, unknown) == (:won, 10)
expect meeting(:dispute, unknown) == (:won, 20)
expect meeting(:dispute, unknown, impostor: known) == (:lost, -10)
expect meeting(:dispute, known, impostor: known) == (:drawn, 0)

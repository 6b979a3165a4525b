// The three people whom the queen can approach in each town.
import ../rules/purse { Habit }
import ../rules/realm { Town }

pub type Dress = cap | bearded | coif | wimple | brimmed

pub data Person { trade: Text, dress: Dress }

pub fn person(town: Town, habit: Habit) -> Person {
  (trade, dress) = people(town)[Int(habit)]
  Person { trade, dress }
}

// These are in the order of Habit: the spender, the earner and the hoarder.
table people(town: Town) -> [(Str, Dress); 3] {
  :crownbridge => [("mercer", :brimmed), ("laundress", :coif), ("pawnbroker", :bearded)]
  :saltmouth   => [("captain", :bearded), ("fishwife", :coif), ("chandler", :cap)]
  :barleywick  => [("corn dealer", :brimmed), ("alewife", :coif), ("plowman", :bearded)]
  :fleecing    => [("wool buyer", :cap), ("weaver", :coif), ("shearer", :brimmed)]
  :nunsford    => [("pardoner", :brimmed), ("baker", :cap), ("almoner", :wimple)]
  :eelmarsh    => [("bargeman", :bearded), ("reed cutter", :brimmed), ("midwife", :wimple)]
  :tinhollow   => [("carter", :brimmed), ("miner", :cap), ("widow", :wimple)]
  :ravenscar   => [("peddler", :cap), ("cook", :coif), ("gatekeeper", :bearded)]
  :high_cold   => [("tinker", :brimmed), ("goatherd", :coif), ("hermit", :bearded)]
}

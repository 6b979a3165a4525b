// What each town's reeve says as he pays the taxes.
import ../rules/realm { Town }

pub table reeve(town: Town) -> Str {
  :crownbridge => "Our taxes, Majesty. We’d have sent them round, but it’s all of forty yards."
  :saltmouth   => "The harbor dues, Majesty. Air them for a week, and the cats will stop following you."
  :barleywick  => "We were sure the mice had eaten the taxes, Majesty, but look, they’ve left every penny."
  :fleecing    => "Shear away, Majesty. It grows back, and we only bleat a little."
  :nunsford    => "Our taxes, Majesty. The abbess has prayed over them, but they’re still due."
  :eelmarsh    => "The taxes, Majesty, fresh from the bottom of the pond. If one wriggles, throw it back."
  :tinhollow   => "We buried the taxes for safety, Majesty. It’s the richest seam we’ve struck all year."
  :ravenscar   => "The Baron was only minding these for you, Majesty. Let go, my lord. Let go."
  :high_cold   => "Taxes? So that’s what the box is for. We’ll need something else to hold the door shut."
}

// The steps that a search writes out don't depend on their phrases, so any will do.
fn phrase_if(fits: Bool) -> Phrase? {
  if fits { Phrase { text: "", parts: [], hidden: [], hidden_count: 0 } } else { none }
}

type EarlyStep = Int where 0 <= it <= 6

test "whatever its leads, the search ends at a step that fits, just after one that doesn't" (
  fits: [Bool; 8],
  promising: List<EarlyStep>,
  narrowing: List<EarlyStep>,
) {
  leads = Leads {
    promising: promising.map(step => Size(step)),
    narrowing: narrowing.map(step => Size(step)),
  }

  match first_that_fits(0, 7, leads, step => phrase_if(fits[step])) {
    some((step, _)) => expect fits[step] and (step == 0 or not fits[step - 1])
    none => expect not fits[7] and not promising.any(step => fits[step])
  }
}

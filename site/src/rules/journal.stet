// The papers that have been published.
import ./conclusions { Conclusion }
import ./excavation { Find }
import ./refusal { Refusal }

pub type Journal { pub readonly papers: List<Conclusion> = [] }
  // No conclusion is in it twice.
  claim every later in 0..@papers.size {
    every earlier in 0..later { @papers[earlier] != @papers[later] }
  }

pub fn Journal.new() -> Journal { Journal {} }

// Each piece of evidence that the conclusion needs is among the finds.
pub spec fn rests_on(conclusion: Conclusion, finds: [Find]) -> Bool {
  every clue in conclusion.evidence {
    any find in finds { find.clue == clue }
  }
}

pub fn Journal.refusal(self, conclusion: Conclusion, finds: [Find]) -> Refusal? {
  if @papers.has(conclusion) { return :already_published }
  if conclusion.evidence.any(clue => not finds.any(find => find.clue == clue)) {
    return :unsupported
  }

  none
}

pub fn Journal.publish(edit self, conclusion: Conclusion, finds: [Find]) {
  claim succeeds == (rests_on(conclusion, finds) and not (old @papers).has(conclusion))
  claim if fails { identical(self, old self) } else { @papers == old @papers + [conclusion] }

  if @refusal(conclusion, finds) is some(refusal) { fail refusal }
  @papers.push(conclusion)
}

// What a decision's evidence shows about each of its conditions.
import ./decision { Decision }
import ./evaluation { Condition, Conditions, Evaluation, max_conditions }
import ./expression { Expression }
import ./pairs { find_pairs, is_first_pair, Pair, supports }
import ./suggest { decides, suggest, Suggestion }

pub type Finding = covered(Evaluation, Evaluation) | justified | uncovered(Suggestion)

// Returns a finding for each condition. A justification only counts if there's no pair.
pub fn examine(
  decision: Decision,
  evidence: [Evaluation],
  justified: [Condition],
) -> List<Finding> {
  claim result.size == decision.conditions.size
  claim every condition, finding in result {
    finding.is_true_of(decision.expression, evidence, justified, condition)
  }

  // Later suggestions build on earlier ones too, so that fewer new tests are needed in all.
  claim every condition, finding in result {
    if finding is :uncovered(suggestion) {
      suggestion
        == suggest(decision.expression, condition, evidence + suggested_in(result[..condition]))
    }
  }

  found = find_pairs(evidence)
  var known = copy evidence, findings = List<Finding>()
  for condition in 0..decision.conditions.size {
    invariant findings.size == condition
    invariant known == evidence + suggested_in(findings)

    invariant every earlier, finding in findings {
      if finding is :uncovered(suggestion) {
        suggestion
          == suggest(decision.expression, earlier, evidence + suggested_in(findings[..earlier]))
      }
    }

    finding: Finding = match found[condition] {
      some(pair) => :covered(evidence[pair.earlier], evidence[pair.later])
      none if justified.has(condition) => :justified
      none => :uncovered(suggest(decision.expression, condition, known))
    }

    if finding is :uncovered(:pair(first, second)) { known.extend([first, second]) }
    findings.push(finding)
  }

  findings
}

// How many conditions there are, and how many of those `examine` would find covered or justified.
pub data Tally { conditions: Int = 0, covered: Int = 0, justified: Int = 0 }

pub fn Tally.of(decision: Decision, evidence: [Evaluation], justified: [Condition]) -> Tally {
  claim result.conditions == decision.conditions.size
  claim result.covered
    == range_list(0, decision.conditions.size).count(condition => covers(evidence, condition))
  claim result.justified == range_list(0, decision.conditions.size)
    .count(condition => not covers(evidence, condition) and justified.has(condition))
  claim result.gaps() == range_list(0, decision.conditions.size)
    .count(condition => not covers(evidence, condition) and not justified.has(condition))
  claim (result.gaps() == 0) == every condition in 0..decision.conditions.size {
    covers(evidence, condition) or justified.has(condition)
  }

  found = find_pairs(evidence)
  prove every condition in 0..max_conditions {
    (found[condition] is not none) == covers(evidence, condition)
  }

  conditions = List.filled_by(decision.conditions.size, condition => condition)
  prove conditions == range_list(0, decision.conditions.size)
  Tally {
    conditions: conditions.size,
    covered: conditions.count(condition => found[condition] is not none),
    justified: conditions.count(condition => found[condition] is none and justified.has(condition)),
  }
}

pub fn Tally.gaps(self) -> Int { @conditions - @covered - @justified }

pub fn Tally.add(edit self, other: Tally) {
  @conditions += other.conditions
  @covered += other.covered
  @justified += other.justified
}

pub spec fn Finding.is_true_of(
  self,
  root: Expression,
  evidence: [Evaluation],
  justified: [Condition],
  chosen: Condition,
) -> Bool {
  match self {
    :covered(a, b) => supports(a, b, chosen) and any pair: Pair {
      is_first_pair(pair, evidence, chosen)
        and a == evidence[pair.earlier]
        and b == evidence[pair.later]
    }
    :justified => not covers(evidence, chosen) and justified.has(chosen)
    :uncovered(suggestion) => not covers(evidence, chosen)
      and not justified.has(chosen)
      and match suggestion {
        :pair(a, b) =>
          supports(a, b, chosen) and root.produces(a.were_true, a) and root.produces(b.were_true, b)
        :impossible => every inputs: Conditions { not decides(root, chosen, inputs) }
        :gave_up => true
      }
  }
}

pub spec fn covers(evidence: [Evaluation], chosen: Condition) -> Bool {
  any a in evidence {
    any b in evidence { supports(a, b, chosen) }
  }
}

spec fn suggested_in(findings: [Finding]) -> [Evaluation] {
  claim result.size <= 2 * findings.size

  last = findings.last() else return []
  earlier = suggested_in(findings[..findings.size - 1])
  if last is :uncovered(:pair(a, b)) { earlier + [a, b] } else { earlier }
}

// The builds, and the decisions that were uploaded for each.
part of state

const max_decisions_per_build = 100_000

// A build exists once it has a decision.
pub fn State.check_build(self, build: Name) fails Rejection {
  if @decisions.count_under(build) == 0 { fail Rejection(:missing, "there's no build {build}") }
}

// Returns the builds' names in order, beginning after the given one.
pub fn State.builds(self, after: Name?, limit: Size) -> List<Name> {
  var found = List<Name>()
  while found.size < limit {
    [(build, _)] = @decisions.all().after(found.last() else after).limit(1).keys() else break
    found.push(build)
  }

  found
}

pub fn State.decision_names(self, build: Name) -> List<Name> {
  claim every name: Name {
    result.has(name) == (@decisions.row((build, name)) is not none)
  }

  @decisions.keys_in(:under(build)).map(key => key.1)
}

// What the saved text of a decision parses to.
pub spec fn State.uploaded(self, build: Name, name: Name) -> Decision? {
  source = try @decisions.row((build, name))
  if Decision.parse(source) returns parsed { parsed } else { none }
}

// Some inputs make this build's decision give the report.
pub spec fn State.could_produce(self, build: Name, report: Report) -> Bool {
  @uploaded(build, report.decision) is some(decision)
    and any inputs: Conditions { decision.expression.produces(inputs, report.evaluation) }
}

pub fn State.decision(self, build: Name, name: Name) -> Decision fails Rejection {
  claim if succeeds {
    @uploaded(build, name) == some(result)
  } else {
    @uploaded(build, name) is none and fails Rejection { kind: :missing, .. }
  }

  source =
    @decisions.get((build, name)) else fail Rejection(:missing, "{build} has no decision {name}")
  parse_saved(source)
}

// Uploading the same decision again does nothing, so an upload that was cut off can be repeated.
pub fn State.add_decision(edit self, build: Name, name: Name, uploaded: Decision) fails Rejection {
  // An upload is never confirmed while rigs would be checked against some other expression.
  claim if succeeds {
    @decisions.row((build, name)) == uploaded.source
      or (@uploaded(build, name) is some(kept)
        and kept.conditions == uploaded.conditions
        and kept.expression == uploaded.expression)
  }

  @check_unsigned(build)
  if @decisions.get((build, name)) is some(source) {
    saved = parse_saved(source)
    if saved.conditions == uploaded.conditions and saved.expression == uploaded.expression {
      return
    }

    fail Rejection(:conflict, "{name} is already {saved.source}")
  }

  if @decisions.count_under(build) >= max_decisions_per_build {
    fail Rejection(:quota, "a build has at most {max_decisions_per_build} decisions")
  }

  @decisions.insert((build, name), uploaded.source)
}

fn parse_saved(source: Str) -> Decision {
  Decision.parse(source) catch _ { panic("a decision is parsed before it's saved") }
}

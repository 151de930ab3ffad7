// Sends generated runs and reviews to both the server and the plain model, and compares them.
import time
import server/scenarios
import ./helpers/listings { status_of, times_in }
import ./helpers/model { Build, Inputs, is_pair }
import ./helpers/server { cut_power_and_restart, send, sign_in, with_server }

with scenarios

// Each case is named for its connection.
table Rig | account: Str {
  seven   | "bench-7"
  eight   | "bench-8"
}

// The firmware that's on the bench may not be the build that the rig names.
data Bench {
  rig: Rig,
  build: Build,
  firmware: Build,
  inputs: [Inputs; 2],
  has_passed: Bool,
  then: [Review?; 2],
  justifies_gaps: Bool,
}

type Benches = List<Bench> where it.size <= 12

// What a reviewer does to that build after the run. Each number picks one of the choices. A recall
// begins at the time of one of that build's runs.
type Review = withdraw(u8) | recall(Rig, u8) | justify(u8) | retract(u8) | sign(u8?)

// Few drawn builds lose all their gaps by chance, so a reviewer may justify them before signing.
fn Bench.reviews(self) -> List<Review> {
  var reviews = List<Review>()
  for review in @then.filter_map(chosen => chosen) {
    if review is :sign(_) and @justifies_gaps {
      reviews.extend([:justify(0), :justify(1), :justify(2)])
    }

    reviews.push(review)
  }

  reviews
}

const labels: List<Text> = ["a", "b", "c"]

test "the server agrees with a plain model after each run and review" (benches: Benches) {
  with_server(() => {
    for build in Build.all { _ = send("ci", "DECISION {build.name} pace {build.source}") }
    for rig in Rig.all { sign_in(rig.name) }
    var saved = Build.all.map(_ => model.Saved {}), pairs = Map<(Build, Text), Text>()
    for bench in benches {
      run_on_both(bench, edit saved[Int(bench.build)])
      compare_builds(saved, edit pairs)
      for review in bench.reviews() {
        review_on_both(bench.build, review, edit saved, edit pairs)
        compare_builds(saved, edit pairs)
      }
    }

    cut_power_and_restart()
    compare_builds(saved, edit pairs)
  })
}

fn run_on_both(bench: Bench, edit saved: model.Saved) {
  number = saved.runs.size + 1
  expect send(bench.rig.name, "BEGIN {bench.build.name} t{number}")
    == if saved.is_signed { "ERR signed {bench.build.name} has been signed" } else { "OK" }
  if saved.is_signed { return }

  var reports = List<Text>()
  for inputs in bench.inputs {
    report = bench.firmware.report(inputs)
    fits = bench.build.can_report(report)
    expect send(bench.rig.name, "EVAL pace {report}")
      .starts_with(if fits { "OK" } else { "ERR contradiction" })
    if fits { reports.push(report) }
  }

  expect send(bench.rig.name, if bench.has_passed { "END passed" } else { "END failed" })
    == "OK {number}"
  ended = time.parse(times_in("RUNS {bench.build.name}", "ended=")[number - 1])
    else panic("RUNS gave no time")
  saved.runs.push(model.Run {
    reports,
    rejected: bench.inputs.size - reports.size,
    has_passed: bench.has_passed,
    rig: bench.rig.account,
    ended,
  })
}

fn review_on_both(
  build: Build,
  review: Review,
  edit builds: [model.Saved],
  edit pairs: Map<(Build, Text), Text>,
) {
  edit saved = builds[Int(build)]
  (request, expected) = match review {
    :withdraw(pick) => {
      run = Int(pick) % (saved.runs.size + 1) + 1
      ("WITHDRAW {build.name} {run} why", saved.withdraw(run))
    }
    :recall(rig, pick) => {
      since = saved.runs[Int(pick) % saved.runs.size].ended
      ("RECALL {rig.account} {since} why", model.recall(edit builds, rig.account, since))
    }
    :justify(pick) => {
      reason = "reason {saved.entries}"
      ("JUSTIFY {build.name} pace {labels[pick % 3]} {reason}", saved.justify(pick % 3, reason))
    }
    :retract(pick) => ("RETRACT {build.name} pace {labels[pick % 3]} why", saved.retract(pick % 3))
    :sign(none) => ("SIGN {build.name}", saved.sign(0))
    :sign(some(pick)) => {
      known_rejected = [saved.rejected(), saved.rejected() + 1, saved.rejected() / 2][pick % 3]
      ("SIGN {build.name} rejected={known_rejected}", saved.sign(known_rejected))
    }
  }

  reply = send("reviewer", request)
  expect reply == expected or reply.starts_with("{expected} ")
  pairs.retain((key, pair) => builds[Int(key.0)].cites_only_standing_runs(pair))
}

fn compare_builds(saved: [model.Saved], edit pairs: Map<(Build, Text), Text>) {
  for build in Build.all { compare_reviews(build, saved[Int(build)], edit pairs) }
}

// `pairs` remembers what SHOW first said of each condition once it was covered, until a run that
// it cites is withdrawn.
fn compare_reviews(build: Build, saved: model.Saved, edit pairs: Map<(Build, Text), Text>) {
  var gaps = "OK {saved.count("uncovered")}"
  for condition, label in labels {
    status = status_of(build.name, label)
    if pairs.get((build, label)) is some(first_shown) { expect status == first_shown }
    (word, some(rest)) = status.cut(' ') else panic("{status} is just one word")
    expect word == saved.status(condition)
    if word == "justified" {
      expect saved.reasons.get(condition) is some(reason) and rest == "by=astrid {reason}"
      continue
    }

    [first, second] =
      rest.split_text(" / ").map(half => copy half[..5]) else panic("{status} has no pair")
    expect rest == "{saved.cite(first)} / {saved.cite(second)}"
    expect is_pair(first, second, condition)
      and build.can_report(first)
      and build.can_report(second)
    if word == "covered" {
      expect saved.evidence().has(first) and saved.evidence().has(second)
      pairs[(build, label)] = status
    } else {
      gaps.add("\npace {label} {status}")
    }
  }

  expect send("reviewer", "GAPS {build.name}") == gaps

  var counts = "{saved.count("covered")}/3"
  if saved.count("justified") > 0 { counts.add(" justified={saved.count("justified")}") }
  expect send("reviewer", "COVERAGE {build.name}")
    == "OK 2\n{build.name} {counts}{if saved.is_signed { " signed" } else { "" }}\npace {counts}"
}

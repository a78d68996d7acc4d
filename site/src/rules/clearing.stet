// Chooses which batches should give up their places to new blocks. The claims spell out 70% on
// purpose, so that they check `slowing_below`.
import ./book { BatchId }
import ./flush { Score }
import ./outlook { percent_of_fresh, slowing_below }
import ./sparing { Reason, Sparing }
import ./survey { Report, Survey }

// A batch that's on the shelf, and old enough to judge.
pub data Candidate {
  key id: BatchId,
  name: Text,
  blocks: Int,
  score: Score,
  percent: Int,
  spared: Reason?,
}

spec fn can_be_ranked(report: Report, fresh: Score?) -> Bool {
  report.batch.cleared is none and report.outlook is not none and (fresh?.units else 0) > 0
}

spec fn stands_for(candidate: Candidate, report: Report, fresh: Score?) -> Bool {
  can_be_ranked(report, fresh)
    and candidate.id == report.id
    and candidate.name == report.batch.label.name
    and candidate.blocks == report.batch.label.blocks - report.batch.spoiled.size
    and report.outlook?.score == candidate.score
    and percent_of_fresh(candidate.score, fresh) == candidate.percent
    and candidate.spared == report.sparing.reason()
}

pub fn weakest_first(survey: Survey) -> List<Candidate> {
  // Every batch that can be ranked is there, with its own figures, and nothing else is.
  claim result.size == survey.reports.count(report => can_be_ranked(report, survey.fresh))
  claim every report in survey.reports {
    if can_be_ranked(report, survey.fresh) {
      any candidate in result { stands_for(candidate, report, survey.fresh) }
    }
  }

  claim every candidate in result {
    any report in survey.reports { stands_for(candidate, report, survey.fresh) }
  }

  claim every later in 0..result.size {
    every earlier in 0..later { result[earlier].score <= result[later].score }
  }

  // Of two that tie, the one that was entered first comes first.
  claim if every id, report in survey.reports { report.id == id } {
    every later in 0..result.size {
      every earlier in 0..later {
        result[earlier].score < result[later].score or result[earlier].id < result[later].id
      }
    }
  }

  var ranked = survey.reports.filter_map(report => candidate_from(report, survey.fresh))
  ranked.sort_by(candidate => candidate.score.units)
  ranked
}

fn candidate_from(report: Report, fresh: Score?) -> Candidate? {
  claim (result is not none) == can_be_ranked(report, fresh)
  claim if result is some(candidate) { stands_for(candidate, report, fresh) }

  if not report.batch.is_on_shelf() { return none }
  Candidate {
    id: report.id,
    name: report.batch.label.name,
    blocks: report.batch.blocks_left(),
    score: try report.outlook?.score,
    percent: try report.percent(fresh),
    spared: report.sparing.reason(),
  }
}

// Without a fresh average nothing is ranked, but the batches can still be set beside each other.
pub fn lowest_scoring(reports: [Report]) -> Report? {
  claim (result is none)
    == every report in reports { report.batch.cleared is not none or report.outlook is none }
  claim if result is some(lowest) { reports.has(lowest) and lowest.batch.cleared is none }
  claim every report in reports {
    if report.batch.cleared is none and report.outlook is some(outlook) {
      result?.outlook is some(lowest) and lowest.score <= outlook.score
    }
  }

  scored = reports.filter(report => report.batch.is_on_shelf() and report.outlook is not none)
  scored.min_by(report => report.outlook?.score.units else panic("it has an outlook"))
}

pub data Plan {
  to_clear: List<Candidate>,
  passed_over: List<Candidate>,
  still_short: Int,
  next_choice: Candidate?,  // It's only named, and isn't marked.
}

pub fn plan_for(ranked: [Candidate], places_needed: Int) -> Plan {
  // It goes so far from the weak end, and each batch on the way is marked unless it's spared.
  spec count = result.to_clear.size + result.passed_over.size
  claim count <= ranked.size
    and result.to_clear == ranked[..count].filter(it => it.spared is none)
    and result.passed_over == ranked[..count].filter(it => it.spared is not none)
  claim result.still_short == max(0, places_needed - result.to_clear.sum(it => it.blocks))

  // It never gives up a batch that's earning, or goes on once there's room.
  claim every candidate in ranked[..count] { candidate.percent < 70 }
  claim count == 0
    or ranked[..count - 1].filter(it => it.spared is none).sum(it => it.blocks) < places_needed

  // It falls short only if the next batch is earning, or there isn't one.
  claim result.still_short == 0 or count == ranked.size or ranked[count].percent >= 70

  // Otherwise it stops at the last batch that it marks.
  claim result.still_short > 0 or count == 0 or ranked[count - 1].spared is none

  // If she's short, her next choice is the first batch that's earning and isn't spared.
  spec choices = ranked.filter(it => it.percent >= 70 and it.spared is none)
  claim result.next_choice == if result.still_short > 0 { choices.first() } else { none }

  var reached = 0, freed = 0
  while freed < places_needed
      and reached < ranked.size
      and ranked[reached].percent < slowing_below {
    invariant freed == ranked[..reached].filter(it => it.spared is none).sum(it => it.blocks)
    invariant reached == 0
      or ranked[..reached - 1].filter(it => it.spared is none).sum(it => it.blocks) < places_needed

    if ranked[reached].spared is none { freed += ranked[reached].blocks }
    reached += 1
  }

  weakest_earning = ranked.first_where(it => it.percent >= slowing_below and it.spared is none)
  Plan {
    to_clear: ranked[..reached].filter(it => it.spared is none),
    passed_over: ranked[..reached].filter(it => it.spared is not none),
    still_short: max(0, places_needed - freed),
    next_choice: if freed < places_needed { weakest_earning } else { none },
  }
}

spec fn Plan.clears(self, id: BatchId) -> Bool { @to_clear.any(candidate => candidate.id == id) }

// What the ranking and the plan promise her when they're put together.
pub proof fn advice_does_no_harm(
  survey: Survey,
  ranked: List<Candidate>,
  places_needed: Int,
  plan: Plan,
) {
  require ranked == weakest_first(survey) and plan == plan_for(ranked, places_needed)

  // She's never told to clear a batch that's gone already, too new to judge, earning or spared.
  claim every going in plan.to_clear {
    going.percent < 70
      and going.spared is none
      and any report in survey.reports { stands_for(going, report, survey.fresh) }
  }

  // She's never told to clear a batch while a weaker one that isn't spared stays.
  claim every going in plan.to_clear {
    every report in survey.reports {
      if report.batch.cleared is none
          and report.sparing.reason() is none
          and report.outlook is some(outlook)
          and outlook.score < going.score {
        plan.clears(report.id)
      }
    }
  }

  // She's never left short while a slowing or tired batch that isn't spared stays.
  claim every report in survey.reports {
    if plan.still_short > 0
        and report.batch.cleared is none
        and report.sparing.reason() is none
        and report.percent(survey.fresh) is some(percent)
        and percent < 70 {
      plan.clears(report.id)
    }
  }

  // No spared batch bears the mark, which the page finds by its id.
  claim if every id, report in survey.reports { report.id == id } {
    every report in survey.reports {
      if plan.clears(report.id) {
        report.sparing == Sparing { kept_through: none, pins_through: none, is_being_picked: false }
      }
    }
  }

  // If she's short, each slowing or tired batch that's spared is named.
  claim every candidate in ranked {
    if plan.still_short > 0 and candidate.spared is not none and candidate.percent < 70 {
      plan.passed_over.has(candidate)
    }
  }
}

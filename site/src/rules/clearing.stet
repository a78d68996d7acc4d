// Chooses which batches should give up their places to new blocks.
import ./book { BatchId }
import ./flush { Score }
import ./outlook { slowing_below }
import ./survey { Report, Survey }

// A batch that's on the shelf, and old enough to judge.
pub data Candidate { key id: BatchId, name: Text, blocks: Int, score: Score, percent: Int }

pub fn weakest_first(survey: Survey) -> List<Candidate> {
  claim every later in 0..result.size {
    every earlier in 0..later { result[earlier].score <= result[later].score }
  }

  var ranked = survey.reports.filter_map(report => candidate_from(report, survey.fresh))
  ranked.sort_by(candidate => candidate.score.units)
  ranked
}

fn candidate_from(report: Report, fresh: Score?) -> Candidate? {
  if not report.batch.is_on_shelf() { return none }
  Candidate {
    id: report.id,
    name: report.batch.label.name,
    blocks: report.batch.blocks_left(),
    score: try report.outlook?.score,
    percent: try report.percent(fresh),
  }
}

pub data Plan { to_clear: List<Candidate>, still_short: Int }

pub fn plan_for(ranked: [Candidate], places_needed: Int) -> Plan {
  spec count = result.to_clear.size
  claim count <= ranked.size and result.to_clear == ranked[..count]
  claim result.still_short == max(0, places_needed - result.to_clear.sum(it => it.blocks))

  // It never gives up a batch that's earning, or goes on once there's room.
  claim every candidate in result.to_clear { candidate.percent < slowing_below }
  claim count == 0 or ranked[..count - 1].sum(it => it.blocks) < places_needed

  // It falls short only if the next batch is earning, or there isn't one.
  claim result.still_short == 0 or count == ranked.size or ranked[count].percent >= slowing_below

  var taken = 0, freed = 0
  while freed < places_needed and taken < ranked.size and ranked[taken].percent < slowing_below {
    freed += ranked[taken].blocks
    taken += 1
  }

  Plan { to_clear: ranked[..taken], still_short: max(0, places_needed - freed) }
}

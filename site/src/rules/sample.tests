import ./clearing { plan_for, weakest_first }
import ./outlook { Verdict }
import ./survey { survey_of }

test "the sample has a pick under way, every verdict, one batch to clear and one in pins" {
  today = 20_000
  book = sample_book(today)
  survey = survey_of(book, today)
  expect book.total_on(today) > 0
  expect Verdict.all.all(verdict => survey.reports.any(it => it.verdict(survey.fresh) == verdict))
  plan = plan_for(weakest_first(survey), book.places_needed())
  expect plan.to_clear.map(candidate => candidate.name) == ["Window Side"]
  expect plan.still_short == 0
  expect plan.passed_over.map(candidate => candidate.name) == ["Cellar Door", "Long Rack"]
  expect plan.passed_over[0].spared == :in_pins(today + 5)
}

// Figures that take too long to work out at each change, such as a whole year's.
import worker
import ../rules/farm { Farm }
import ./editor

// Something to ask of a farm, such as `Ledger.new(_, 2027)`. It's a record so that it can be
// compared, and sent to a worker.
pub data Question<A> { ask: fn(Farm) -> A }

data Answered<A> { question: Question<A>, farm: Farm, answer: A }

// Keeps the answer with the farm that it's for, and works it out again when either that or the
// question changes. It waits for `delay` first, in case more changes follow.
pub helper kept_answer<A: Owned + Copy + Equal>(
  question: Question<A>,
  is_wanted: Bool,
  delay: Duration,
) {
  var answered: Answered<A>? = none

  // This may be for another farm, or another question.
  pub live latest: A? = @answered?.answer

  // It's none from the moment of a change until the answer has caught up.
  pub live current: A? = if @answered is some(last)
      and last.question == question
      and last.farm == editor.undated {
    last.answer
  } else {
    none
  }

  task keep_up {
    run while is_wanted and @current is none
    restart on editor.undated, question

    await sleep(delay)
    await work_out()
  }

  // The page's own thread only does it if the workers' script can't be loaded.
  pub fn work_out() {
    (farm, asked) = (copy editor.undated, copy question)
    answer = await worker.run(() => asked.ask(farm)) else asked.ask(farm)
    @answered = Answered { question: asked, farm, answer }
  }
}

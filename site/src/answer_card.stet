// Where the boss, the owner or a tenant answers the part that concerns them.
import calls
import zone { Zone }
import ../../share/approvals { is_on_hold }
import ../../share/progress { Status }
import ../../share/terms { Outage, Reply, Scope, Terms }
import ../../share/wording { dollars, hours_text, stretch_text }
import ../../src/job_view { JobView, OptionView, Question }
import ../../src/work
import ./clock { moment_text, time_text }
import ./reason_dialog { ReasonDialog }

// Counts the reader's questions that they haven't answered, apart from any that's on hold.
pub fn questions_to_answer(job: JobView, status: Status) -> Int {
  job.questions.count(it => it.reply is none and not is_on_hold(it.party, status))
}

pub view AnswerCard(job: JobView, question: Question) {
  var is_changing = false
  live other_boss = other_giver(job, question)
  live whose = Text(if @other_boss is some(name) { "{name}'s" } else { "my" })
  live subject = subject_of(job, question)
  live to_subject = Text(if @subject is some(name) { " to {name}" } else { "" })

  <section class="card stack answer" class.asking={question.reply is none}>
    if question.reply is some(reply) and not @is_changing {
      <h2>"{@other_boss else "You"} {summary_of(reply, question.terms, @to_subject)}."</h2>
      <div>
        <button on.click={@is_changing = true}>"Change {@whose} answer{@to_subject}"</button>
      </div>
    } else {
      <Choices job={job} question={question} whose={@whose} on.done={@is_changing = false}/>
    }
  </section>
}

// Returns the name of whoever answered the reader's question, if that was someone else.
fn other_giver(job: JobView, question: Question) -> Text? {
  giver = job.people.get(question.party)
  if giver.is_reader { none } else { giver.name }
}

// Says which question this is, for an owner who has two.
fn subject_of(job: JobView, question: Question) -> Text? {
  if job.questions.size > 1 { "the {question.party.topic().lower_ascii()}" } else { none }
}

fn summary_of(reply: Reply, asked: Terms, to_subject: Str) -> Text {
  if reply is :no(_) { return "said no{to_subject}" }
  if reply is :pick(method) and asked is :price(quote) and quote.price(method) is some(price) {
    return "accepted {method.noun} at {dollars(price)}"
  }

  if asked is :method(_) { "approved the method" } else { "agreed to the shutoff" }
}

// If the question changes while it's on the screen, the next press is stopped, and says why.
view Choices(job: JobView, question: Question, whose: Str, on.done) {
  live decision = calls.deciding_on(question)
  var is_declining = false

  fn send(reply: Reply) {
    await Server.work.answer(@decision.seen, reply)
    await on.done()
  }

  match question.terms {
    :method(scope) => {
      <h2>"Do you approve the method?"</h2>
      <p>"The bad stretch is {stretch_text(scope.stretch)}. {offer_sentence(scope)}"</p>
      <button class="primary big" on.click={await send(:yes)}>"Approve the method"</button>
    }
    :price(_) => {
      <h2>"Pick an option, and accept its price"</h2>
      <p>"This is on top of the work that was quoted."</p>
      for option in job.request?.options else [] {
        <PickButton option={option} on.pick={await send(:pick(option.method))}/>
      }
    }
    :shutoff(_) if is_on_hold(question.party, job.progress.at(clock.now)) => {
      <h2>"That shutoff is on hold"</h2>
      <p>"It's too late for the work as planned. You'll be asked about any new time."</p>
    }
    :shutoff(outage) => {
      <OutageQuestion outage={outage} clocks={clock.clocks_in(job.zone)}/>
      <button class="primary big" on.click={await send(:yes)}>"Agree to the shutoff"</button>
    }
  }
  <div class="row">
    <button on.click={@is_declining = true}>
      if subject_of(job, question) is some(subject) { "Decline {subject}" } else { "Decline" }
    </button>
    if question.reply is not none {
      <button class="ghost" on.click={on.done()}>"Keep {whose} answer"</button>
    }
  </div>
  if @is_declining {
    <ReasonDialog
      title="What would work instead?"
      hint="Only the plumbing company sees this."
      button="Send my no"
      on.send={await send(:no(value))}
      on.close={@is_declining = false}
    />
  }
}

fn offer_sentence(scope: Scope) -> Text {
  if not scope.has_replacement { return "The owner is offered only a patch." }
  if not scope.has_patch { return "The owner is offered only a full replacement." }
  "The owner may pick a patch or a full replacement."
}

view PickButton(option: OptionView, on.pick) {
  price = option.price else return

  <button class="primary big" on.click={await on.pick()}>
    "Accept {option.method.noun} at {dollars(price)}"
  </button>
  if clock.now > option.last_yes {
    <p class="alert warning">
      "It's too late to finish {option.method.noun} in time, so it would need a new shutoff."
    </p>
  }
}

view OutageQuestion(outage: Outage, clocks: Zone) {
  <h2>"May we turn off your water?"</h2>
  <p class="outage">
    "It would go off at "
    <b>{moment_text(outage.shutoff.off_from, clock.now, clocks)}</b>
    " or later, for up to "
    <b>{hours_text(outage.hours)}</b>
    ", and be back by "
    <b>{time_text(outage.shutoff.back_by, clocks)}</b>
    "."
  </p>
}

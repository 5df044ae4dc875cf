// The first screen has the jobs that concern this person.
import ../../src/account
import ../../src/job_view { JobView }
import ../../src/jobs
import ./answer_card { questions_to_answer }
import ./clock
import ./headline { Headline, StatusBadge }
import ./layout { Shell }
import ./samples_card { SamplesCard }

view HomeScreen() at "/" in Shell {
  live mine = await Server.jobs.mine()
  live is_staff = await Server.account.is_staff()
  live is_boss = await Server.account.is_boss()
  live is_sample = await Server.account.is_sample()

  <header>
    <h1>"Your jobs"</h1>
    if @is_staff and not @is_sample { <a class="button primary" href="/jobs/new">"Open a job"</a> }
  </header>
  if @mine.is_empty() { <p class="empty">"There's no digging going on."</p> }
  <ul class="job-cards">
    for job in @mine.sorted_by(it => urgency(it, clock.now)) { <JobCard job={job}/> }
  </ul>
  if @is_boss and not @is_sample { <SamplesCard/> }
}

// An expired request is the plumber's move. So this list prompts nobody to answer one, though its
// own screen still leads the boss and the owner to their questions.
fn needs_my_answer(job: JobView, now: Moment) -> Bool {
  status = job.progress.at(now)
  status is not :expired and questions_to_answer(job, status) > 0
}

// Jobs that this person can move along come first, and then those that are most stuck.
fn urgency(job: JobView, now: Moment) -> (Bool, Int, Moment) {
  (not needs_my_answer(job, now), Int(job.progress.at(now)), job.progress.expires_at else now)
}

view JobCard(job: JobView) {
  live status = job.progress.at(clock.now)

  <li class="ground ground-{@status.tone}">
    <header>
      <h2><a href="/jobs/{job.id}">{job.address}</a></h2>
      if job.is_sample { <span class="badge">"Sample"</span> }
      <StatusBadge status={@status}/>
    </header>
    <Headline job={job}/>
    if needs_my_answer(job, clock.now) {
      <a class="button primary big" href="/jobs/{job.id}">"Review and answer"</a>
    }
  </li>
}

// The first screen has the jobs that concern this person.
import ../../src/account
import ../../src/job_view { JobView }
import ../../src/jobs
import ./clock
import ./headline { Headline, StatusBadge }
import ./layout { Shell }

view HomeScreen() at "/" in Shell {
  live mine = await Server.jobs.mine()
  live is_staff = await Server.account.is_staff()

  <header>
    <h1>"Your jobs"</h1>
    if @is_staff { <a class="button primary" href="/jobs/new">"Open a job"</a> }
  </header>
  if @mine.is_empty() { <p class="empty">"There's no digging going on."</p> }
  <ul class="job-cards">
    for job in @mine { <JobCard job={job}/> }
  </ul>
}

view JobCard(job: JobView) {
  live status = job.progress.at(clock.now)

  <li class="ground ground-{@status.tone}">
    <header>
      <h2><a href="/jobs/{job.id}">{job.address}</a></h2>
      <StatusBadge status={@status}/>
    </header>
    <Headline job={job}/>
  </li>
}

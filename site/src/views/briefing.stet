// The first screen, where the player picks a slide and hears what's wanted.
import widgets/tabs
import ../game
import ../rules/jobs { Job, JobName, advice }
import ./badges { Moon, StarRow, Swatch }

pub view Briefing() {
  live offers_night = game.progress.stars(game.shift.job.name) > 0

  // stage.stet finds this card by `.sheet`, to keep the slide clear of it.
  <section class="sheet panel" class.has-stars={game.progress.total_stars() > 0}>
    <hgroup>
      <h1>"Polish as You Go"</h1>
      <p>
        "Skate the slide in polishing slippers, and scuff a shine where the chalk says. "
        "Then blow the whistle, and see if the test dummies get down."
      </p>
    </hgroup>
    <tabs.Tabs
      id="jobs"
      class="job-tabs"
      aria-label="Slides"
      items={JobName.all}
      selected={game.shift.job.name}
      on.select={game.show_orders(value)}
    >
      view label(name) {
        <span class="job-number" aria-hidden="true">"{Int(name) + 1}"</span>
        <span class="sr-only">{name.title}</span>
        <StarRow stars={game.progress.stars(name)}/>
        if game.progress.has_moon(name) { <span class="job-moon"><Moon/></span> }
      }
    </tabs.Tabs>
    <tabs.Panel id="jobs" class="job">
      <Orders job={game.shift.job}/>
      if @offers_night { <NightTerms name={game.shift.job.name}/> }
    </tabs.Panel>
    <div class="actions">
      <button class="primary" autofocus on.click={game.start_by_day()}>"Start the shift"</button>
      if @offers_night {
        <button on.click={game.start_at_night()}>"Night shift"</button>
      }
      <button on.click={game.open_help()}>"How to play"</button>
    </div>
  </section>
}

view Orders(job: Job) {
  <header>
    <h2>{job.name.title}</h2>
    <p class="eyebrow terms">
      "{job.name.seconds} seconds · arrive below {job.name.speed_limit} km/h"
    </p>
  </header>
  <p class="advice">"“{advice(job.name)}”"</p>
  <p class="dummies">
    for trousers in job.dummies { <Swatch trousers={trousers}/> }
  </p>
}

view NightTerms(name: JobName) {
  <p class="eyebrow night-terms">
    "At night: {name.tin} coats in the tin · par {name.par}"
    if game.progress.night_record(name) is some(record) { " · record {record}" }
  </p>
}

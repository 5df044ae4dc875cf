// Opening a job, and correcting its address or its people.
import editing { Draft }
import locale
import router
import text_search
import widgets/combobox { MultiSelect, Option, SelectField }
import ../../src/job { Details, Tenant, Tenants }
import ../../src/jobs
import ../../src/people { Person }
import ./invite_dialog { InviteDialog }
import ./layout { Field, Shell }

view NewJobScreen() at "/jobs/new" in Shell {
  live everyone = await Server.people.list()
  var draft = Draft<Details>.blank().preset((edit new) => {
    me = @everyone.first_where(person => person.is_me) else return
    bosses = @everyone.filter(person => person.role is :boss and may_be_chosen(person))
    if me.role is :plumber { new.plumber_id.set(me.id) }
    if me.role is :boss {
      new.boss_id.set(me.id)
    } else if bosses is [only] {
      new.boss_id.set(only.id)
    }
  })

  <Heading title="Open a job"/>
  <form
    edits={edit @draft}
    key={1}
    on.submit={
      id = await Server.jobs.open(locale.zone_name() else "UTC", form)
      router.push("/jobs/{id}")
    }
  >
    <DetailsFields draft={edit @draft} everyone={@everyone}/>
    <footer><button class="primary">"Open the job"</button></footer>
  </form>
}

view DetailsScreen(id: Text) at "/jobs/{id}/details" in Shell {
  live saved = await Server.jobs.details_of(id)
  live job = await Server.jobs.one(id)
  live everyone = await Server.people.list()
  var draft = Draft.of(@saved)

  <Heading title="Job details"/>
  <form
    edits={edit @draft}
    key={id}
    on.submit={
      await Server.jobs.correct(id, form)
      router.push("/jobs/{id}")
    }
  >
    if @job.request is not none {
      <p class="alert warning">
        "Changing the address, even to fix a typo, clears every answer. Everyone will be asked again."
      </p>
    }
    <DetailsFields draft={edit @draft} everyone={@everyone}/>
    <p class="muted">
      if @job.request is not none and @job.seat is not :boss {
        "The request has been sent, so only a boss can replace the owner, remove or replace a tenant, or clear the tick."
      } else {
        "A new owner or tenant has to answer afresh, and one who is removed no longer sees the job."
      }
    </p>
    <footer>
      <button type="button" on.click={router.push("/jobs/{id}")}>"Cancel"</button>
      <button class="primary">"Save"</button>
    </footer>
  </form>
}

view Heading(title: Str) {
  var is_inviting = false

  <title>{title}</title>
  <header>
    <h1>{title}</h1>
    <button on.click={@is_inviting = true}>"Invite a customer"</button>
  </header>
  if @is_inviting {
    <InviteDialog roles={[:customer]} on.close={@is_inviting = false}/>
  }
}

view DetailsFields(edit draft: Draft<Details>, everyone: List<Person>) {
  live customers = everyone.filter(person => person.role is :customer)
  live staff = everyone.filter(person => person.role is not :customer)

  <Field label="Address" value={edit @draft.address} required autocomplete="off"/>
  <PersonField label="Owner" chosen={edit @draft.owner_id} among={@customers}/>
  <TenantsField tenants={edit @draft.tenants} among={everyone}/>
  <label>
    <input type="checkbox" checked={edit @draft.asks_owner}/> "Ask the owner about the shutoff"
  </label>
  <small class="muted">"Tick this if the owner lives there, or the house is empty."</small>
  <PersonField label="Plumber" chosen={edit @draft.plumber_id} among={@staff}/>
  <PersonField
    label="Boss"
    chosen={edit @draft.boss_id}
    among={@staff.filter(person => person.role is :boss)}
  />
}

view PersonField(label: Str, edit chosen: Draft<Text?>, among: List<Person>) {
  var search = ""
  live options = among.filter(may_be_chosen).map(option_for)

  <div>
    <label>
      {label}
      <SelectField
        value={edit @chosen}
        options={@options.filter(option => text_search.contains(option.label, @search))}
        saved={among.map(option_for).first_where(option => option.value == @chosen.text())}
        placeholder="Type a name"
        on.search={@search = value}
      />
    </label>
  </div>
}

view TenantsField(edit tenants: Draft<Tenants>, among: List<Person>) {
  var search = ""
  live options =
    among.filter(person => person.role is :customer and may_be_chosen(person)).map(option_for)

  // This only adds and removes rows, so that the form can merge that with someone else's change.
  fn choose(chosen: List<Option>) {
    @tenants.retain(row => chosen.any(option => option.value == row.id.text()))
    for option in chosen {
      if not @tenants.any(row => row.id.text() == option.value) {
        @tenants.push(Draft.of(Tenant { id: option.value }))
      }
    }
  }

  <div>
    <label for="tenants">"Tenants"</label>
    <MultiSelect
      id="tenants"
      form-part={edit @tenants}
      form-problem={if not @search.is_blank() { "Choose one of the options." }}
      chosen={@tenants.map(row => option_with_id(among, row.id.text()))}
      options={@options.filter(option => text_search.contains(option.label, @search))}
      placeholder="Type a name"
      on.search={@search = value}
      on.change={choose(value)}
    />
    <small class="muted">"Name one for each household on the line."</small>
  </div>
}

// They may be newer than the list.
fn option_with_id(people: [Person], id: Str) -> Option {
  people.first_where(it => it.id == id).map(option_for) else Option { value: id, label: "…" }
}

fn may_be_chosen(person: Person) -> Bool { not person.is_disabled and not person.is_sample }

// Two people may have the same name.
fn option_for(person: Person) -> Option {
  Option { value: person.id, label: "{person.name} ({person.email})" }
}

// A trial's title and tabs, which go around each of its screens.
import router
import widgets/tabs
import ../../src/trials
import ./layout { Shell }
import ./parts { StageBadge }

table Section | label: Str {
  overview    | "Overview"
  days        | "Days"
  crew        | "Crew"
  teams       | "Teams"
  notes       | "My notes"
  ballot      | "Ballot"
}

pub view TrialLayout(id: Text, children: view()) at "/trials/{id}" in Shell {
  live trial = await Server.trials.one(id)
  live sections = Section.all.filter(section => section != :notes or @trial.part is :handler)
  live current = Section.from_name(router.segments().get(2) else "") else Section.overview

  fn go_to(section: Section) {
    if section is :overview {
      router.push("/trials/{id}")
    } else {
      router.push("/trials/{id}/{section.name}")
    }
  }

  <title>"{@current.label} · {@trial.terms.title}"</title>
  <main class="flow">
    <div class="row">
      <h1>{@trial.terms.title}</h1>
      <StageBadge stage={@trial.stage}/>
    </div>
    <tabs.Tabs
      id="sections"
      aria-label="This trial"
      items={@sections}
      selected={@current}
      on.select={go_to(value)}
    >
      view label(section) { {section.label} }
    </tabs.Tabs>
    <tabs.Panel id="sections" class="screen">children()</tabs.Panel>
  </main>
}

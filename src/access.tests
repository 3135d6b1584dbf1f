import calls { Edit, Seen }
import server/access_test { Customer }
import server/scenarios { Reply, TestClient, anonymous, wait }
import server/two_worlds
import ../share/note { Note }
import ../share/pattern { Counts, Pattern }
import ../share/team { main_team }
import ../share/terms { Name, Terms }
import ./account { joined, signed_in }
import ./main { play }
import ./people { id_of, invited }
import ./scenes {
  Member, Scene, blue, february, march, red, swapped_trial, usual_terms, voting_trial, worked_trial,
}
import ./teams
import ./trials
import ./crew
import ./days
import ./attendance
import ./notes
import ./ballot
import ./reports
import ./closing

// This fails if a user can see or change what's another's, or use what's only for staff. It finds
// each export by itself. What the app is meant to share is listed here.
test "each route keeps users apart" with scenarios {
  set_time_limit(10m)
  access_test.run(play, set_up_users, [
    :shared("/_calls/account/join"),
    :shared("/_calls/reset/*"),
  ])
}

// The test above lets a `:shared` route send anything. This one plays a scene twice, changing only
// a secret, and fails if any route then sends an outsider something different.
test "only supervisors can tell what a handler's email address is" with scenarios {
  set_time_limit(10m)
  two_worlds.run(play, worlds => {
    (admin, (bo, _)) = (signed_in("admin"), invited("bo"))
    _ = worlds.secretly_either(
      owner: admin,
      outsiders: [bo, anonymous()],
      () => admin.post_call(Server.people.invite("Ann", "ann@example.com", :handler)),
      () => admin.post_call(Server.people.invite("Ann", "amy@example.com", :handler)),
    )
  })
}

test "nobody else can tell that a handler has written a note" with scenarios {
  set_time_limit(10m)
  two_worlds.run(play, worlds => {
    scene = worked_trial()
    note = Note { tiredness: :spent, remark: "My back hurts" }
    _ = worlds.secretly(
      owner: scene.ann.client,
      outsiders: [scene.sue, signed_in("admin"), scene.bo.client],
      () => scene.ann.client.post_call(
        Server.notes.save(scene.id, march(1), Edit.of(none, some(note)))
      ),
    )

    // A refusal to remove the day would give the note away.
    scene.sue.send(Server.days.plan(scene.id, none, march(1), march(1)))
    scene.sue.send(Server.days.plan(scene.id, :old, march(1), march(1)))
    _ = scene.sue.send(Server.trials.create(usual_terms))
    scene.sue.send(scene.opening(march(3)))
    for member in [scene.ann, scene.bo] { scene.vote(member, :new) }
    scene.sue.send(Server.closing.close_early(scene.id))
  })
}

test "nobody else can tell that a handler has notes by moving them, or by removing their old team"
    with scenarios {
  set_time_limit(10m)
  two_worlds.run(play, worlds => {
    (scene, _) = swapped_trial()
    (id, sue, bo) = (scene.id, scene.sue, scene.bo)
    green = sue.send(Server.teams.add(id, "Green"))
    sue.send(Server.days.plan(id, :old, february(28), february(28), green))
    sue.send(scene.moving([bo], green, february(28)))
    sue.send(scene.moving([bo], red, march(1)))
    _ = worlds.secretly(owner: bo.client, outsiders: [sue, scene.ann.client], () => {
      scene.note(bo, february(28), Note { tiredness: :drained })
      bo.client.post_call(
        Server.notes.save(id, march(1), Edit.of(none, some(Note { tiredness: :fresh })))
      )
    })

    sue.send(scene.moving([bo], blue, march(1)))
    sue.send(Server.days.plan(id, none, march(1), march(1), blue))
    sue.send(scene.moving([bo], red, february(28)))
    sue.send(Server.teams.remove(id, green, Seen.of<Name>("Green")))
    sue.send(scene.opening(march(3)))
    for member in [scene.ann, scene.cy] { scene.vote(member, :new) }
    sue.send(Server.closing.close_early(id))
  })
}

test "nobody else can tell that a handler has a note by adding them as cover, or unticking them"
    with scenarios {
  set_time_limit(10m)
  two_worlds.run(play, worlds => {
    ((scene, di), date) = (swapped_trial(), february(25))
    scene.sue.send(Server.days.plan(scene.id, none, date, date, blue))
    scene.sue.send(scene.covering(di, red, date))
    _ = worlds.secretly(owner: di.client, outsiders: [scene.sue, scene.ann.client], () => {
      scene.note(di, february(24), Note { tiredness: :drained })
      di.client.post_call(Server.notes.save(scene.id, date, Edit.of(none, some(Note {
        tiredness: :fresh,
      }))))
    })

    scene.sue.send(scene.tick(di, date, has_worked: false))
    scene.sue.send(scene.covering(di, red, february(24)))
    scene.sue.send(scene.opening(march(3)))
    for member in [scene.ann, scene.cy, di] { scene.vote(member, :new) }
    scene.sue.send(Server.closing.close_early(scene.id))
  })
}

test "while the ballot is open, nobody else can tell who voted, or for what" with scenarios {
  set_time_limit(10m)
  two_worlds.run(play, worlds => {
    (scene, admin) = (voting_trial(), signed_in("admin"))
    _ = worlds.secretly_either(
      owner: scene.ann.client,
      outsiders: [scene.sue, admin, scene.cy.client],
      () => scene.ann.client.post_call(Server.ballot.vote(scene.id, :new)),
      () => scene.bo.client.post_call(Server.ballot.vote(scene.id, :old)),
    )
    expect scene.sue.send(Server.closing.close_early(scene.id)) fails _
    expect scene.sue.send(Server.reports.decline(scene.id, march(1), scene.ann.id)) fails _
    for voter in [scene.ann, scene.bo] {
      expect admin.send(Server.people.set_disabled(voter.id, true)) fails _
    }
  })
}

test "once the ballot has closed, nobody else can tell who was on which side" with scenarios {
  set_time_limit(10m)
  is_closed_early = each(true, false)
  two_worlds.run(play, worlds => {
    var scene = worked_trial(), di = scene.add_qualified("di")
    scene.sue.send(scene.opening(march(3)))

    // They vote ten minutes before the deadline, so that the outsiders' sessions outlast it.
    if not is_closed_early {
      wait(62h + 50m)
      scene.sign_in_again()
      di.client = signed_in("di")
    }

    scene.vote(di, :new)
    _ = worlds.secretly_either(
      owner: scene.ann.client,
      outsiders: [scene.sue, signed_in("admin"), di.client],
      () => split_votes(scene, for_old: scene.ann, for_new: scene.bo),
      () => split_votes(scene, for_old: scene.bo, for_new: scene.ann),
    )

    if is_closed_early { scene.sue.send(Server.closing.close_early(scene.id)) } else { wait(15m) }
    expect di.client.send(Server.trials.one(scene.id)).stage == :decided(Counts { old: 1, new: 2 })
  })
}

fn split_votes(scene: Scene, for_old: Member, for_new: Member) -> Reply {
  scene.vote(for_old, :old)
  for_new.client.post_call(Server.ballot.vote(scene.id, :new))
}

test "no workmate can tell that a day was reported, even one who is now a supervisor"
    with scenarios {
  set_time_limit(10m)
  two_worlds.run(play, worlds => {
    scene = worked_trial()
    signed_in("admin").send(Server.people.set_role(scene.ann.id, :supervisor))
    workmates = [scene.ann.client, scene.bo.client]

    // One of Cy's reports is declined, and the other is waiting.
    _ = worlds.secretly(owner: scene.cy.client, outsiders: workmates, () => {
      scene.cy.client.send(Server.reports.send(scene.id, february(27)))
      scene.sue.send(Server.reports.decline(scene.id, february(27), scene.cy.id))
      scene.cy.client.post_call(Server.reports.send(scene.id, march(1)))
    })

    for workmate in workmates {
      expect workmate.send(scene.opening(march(3))) fails _
      expect workmate.send(Server.reports.decline(scene.id, march(1), scene.cy.id)) fails _
      workmate.send(Server.reports.send(scene.id, march(1)))
    }
  })
}

// List what a lower role may use after `except`, so that a route that's added later is refused too.
const only_for_supervisors: List<Text> = [
  "/_calls/people/*",
  "/_calls/trials/* except /_calls/trials/list /_calls/trials/one",
  "/_calls/crew/* except /_calls/crew/list",
  "/_calls/teams/*",
  "/_calls/days/* except /_calls/days/list",
  "/_calls/attendance/* except /_calls/attendance/roll",
  "/_calls/reports/decline",
  "/_calls/closing/*",
  "/_calls/ballot/* except /_calls/ballot/paper /_calls/ballot/vote",
]

const only_for_admins = "/_calls/people/* except /_calls/people/list /_calls/people/invite"

// This is called for each of two users, on one server. If the test can't make an export work, it
// prints a line to add here, and a release waits for that.
fn set_up_users(name: Str) -> Customer {
  (user, signed_out, admin) = (joined(name), joined("old-{name}"), signed_in("admin"))
  expect signed_out.post("/_calls/sign_out", "").status() == 204
  ((clerk, _), (leaver, leaver_id)) =
    (invited("clerk-{name}", :supervisor), invited("left-{name}", :supervisor))
  give_trials(name, user, admin)
  Customer {
    people: [user],
    staff: [copy admin, copy clerk],  // They may see every user's data.
    staff_only: only_for_supervisors,
    refused: [(signed_out, "/_calls/account/my_name"), (clerk, only_for_admins)],
    leavers: [(leaver, admin.new_call(Server.people.set_disabled(leaver_id, true)))],
  }
}

// Each of the two users is the whole crew of two trials. One is running, and one is being voted on.
fn give_trials(name: Str, user: TestClient, admin: TestClient) {
  (running, voting) = (solo_trial(name, admin), solo_trial(name, admin))
  user.send(Server.reports.send(running, february(24)))
  note = Note { tiredness: :tired, remark: "{name}'s note" }
  _ = user.send(Server.notes.save(running, february(22), Edit.of(none, some(note))))
  admin.send(Server.ballot.open(voting, Seen.of<List<Text>>([id_of(admin, name)]), march(20)))
  user.send(Server.ballot.vote(voting, :new))
}

fn solo_trial(name: Str, admin: TestClient) -> Text {
  terms = Terms { ..usual_terms, title: "{name}'s crew", days_needed: 1 }
  (id, handler_id) = (admin.send(Server.trials.create(terms)), id_of(admin, name))
  team_name = Name.of("{name}'s team") else panic("it's short")
  _ = admin.send(Server.teams.rename(id, main_team, Edit.of<Name>("Main", team_name)))
  admin.send(Server.crew.add(id, [handler_id]))
  admin.send(Server.trials.start(id, Seen.of(terms)))
  for (pattern, first) in [(Pattern.old, february(22)), (Pattern.new, february(23))] {
    admin.send(Server.days.plan(id, pattern, first, february(25)))
    admin.send(Server.attendance.record(id, first, pattern, [handler_id], true))
  }

  id
}

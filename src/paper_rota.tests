// Plays generated changes on the server and on a paper rota, which is written from the rules in
// NOTES.md and shares no code with it, and compares what's refused and what everyone then sees.
import calls { Seen }
import time { Date }
import server/scenarios
import ../share/pattern { Counts, Pattern }
import ../share/terms { Name }
import ./attendance
import ./crew
import ./days
import ./main { play }
import ./notes
import ./reports
import ./scenes { Member, Scene, answer, february, march, running_trial }
import ./teams

// The days are February 26 to March 3, and a handler's row also has the time before them.
const before_them = 0
const today = 4

type DayNumber = Int where 1 <= it <= 6
type OneOfThree = Int where 0 <= it <= 2

type Change =
  | plan(team: OneOfThree?, DayNumber, DayNumber, Pattern?)
  | move(OneOfThree, OneOfThree, team: OneOfThree, from: DayNumber?)
  | tick(OneOfThree, DayNumber, roll: OneOfThree?, has_worked: Bool)
  | cover(OneOfThree, DayNumber, roll: OneOfThree)
  | clear(DayNumber, roll: OneOfThree)
  | report(OneOfThree, DayNumber)
  | decline(OneOfThree, DayNumber)
  | replace_team(OneOfThree)

type Changes = List<Change> where 30 <= it.size <= 60

// `team` is the one that they're in, and `home` is the one that their moves give.
data Square {
  team: Int,
  home: Int,
  is_cover: Bool = false,
  is_ticked: Bool = false,
  is_reported: Bool = false,
  is_declined: Bool = false,
}

// `calendars` is by team and day, and `squares` is by handler and day.
data Rota { team_ids: List<Int>, calendars: List<List<Pattern?>>, squares: List<List<Square>> }

fn date_of(day: Int) -> Date {
  if day < today { february(25 + day) } else { march(day - 3) }
}

fn Square.is_unanswered(self) -> Bool { @is_reported and not @is_declined and not @is_ticked }

fn Rota.own_pattern(self, handler: Int, day: Int) -> Pattern? {
  @calendars[@squares[handler][day].team][day]
}

// Makes the change on paper, and returns false if it should be refused.
fn Rota.apply(edit self, change: Change) -> Bool {
  match change {
    :plan(chosen, a, b, pattern) => for team in 0..3 {
      if chosen is not none and chosen != team { continue }
      for day in min(a, b)..=max(a, b) {
        members = @squares.map(row => row[day]).filter(square => square.team == team)
        if @calendars[team][day] != pattern and members.any(it => it.is_ticked) { return false }
        if pattern is none and members.any(it => it.is_unanswered()) { return false }
        @calendars[team][day] = pattern
      }
    }
    :move(one, other, team, from) => for handler in [one, other] {
      for day in (from else before_them)..=6 {
        edit square = @squares[handler][day]
        square.home = team
        if square.is_cover { continue }
        if square.team != team and (square.is_ticked or square.is_unanswered()) { return false }
        square.team = team
      }
    }
    :tick(handler, day, roll, has_worked) => {
      if roll is not none and roll != @squares[handler][day].team { return false }
      if day > today or @own_pattern(handler, day) is none { return false }
      edit square = @squares[handler][day]
      square.is_ticked = has_worked
      if not has_worked {
        square = Square { ..square, team: square.home, is_cover: false }
      }
    }
    :cover(handler, day, roll) => {
      if day > today or @calendars[roll][day] is none { return false }
      edit square = @squares[handler][day]
      if square.home == roll or square.is_unanswered() { return false }
      if square.is_ticked and square.team != roll { return false }
      square = Square { ..square, team: roll, is_cover: true, is_ticked: true }
    }
    :clear(day, roll) => {
      if day > today or @calendars[roll][day] is none { return false }
      for edit row in @squares {
        if row[day].team != roll { continue }
        row[day] = Square { ..row[day], team: row[day].home, is_cover: false, is_ticked: false }
      }
    }
    :report(handler, day) => {
      if day > today or @own_pattern(handler, day) is none { return false }
      edit square = @squares[handler][day]
      if square.is_ticked or square.is_reported { return false }
      square.is_reported = true
    }
    :decline(handler, day) => {
      edit square = @squares[handler][day]
      if square.is_ticked or not square.is_reported { return false }
      square.is_declined = true
    }
    :replace_team(team) => {
      if @squares.any(row => row.any(square => square.team == team or square.home == team)) {
        return false
      }

      @calendars[team].fill(none)
    }
  }

  true
}

// Makes the change on the server, and returns what its maker is told.
fn Rota.send(edit self, scene: Scene, people: [Member], change: Change) -> Text {
  (id, sue) = (scene.id, scene.sue)
  match change {
    :plan(team, a, b, pattern) => {
      (first, last) = (date_of(min(a, b)), date_of(max(a, b)))
      answer(sue, Server.days.plan(id, pattern, first, last, team.map(it => @team_ids[it])))
    }
    :move(one, other, team, from) => {
      answer(
        sue,
        scene.moving([people[one], people[other]], @team_ids[team], from.map(it => date_of(it))),
      )
    }
    :tick(handler, day, roll, has_worked) => {
      team = roll else @squares[handler][day].team
      (pattern, named) = (@calendars[team][day] else Pattern.old, people[handler].id)
      answer(
        sue,
        Server.attendance.record(id, date_of(day), pattern, [named], has_worked, @team_ids[team]),
      )
    }
    :cover(handler, day, roll) => {
      (pattern, named) = (@calendars[roll][day] else Pattern.old, people[handler].id)
      answer(sue, Server.attendance.add_cover(id, date_of(day), pattern, @team_ids[roll], named))
    }
    :clear(day, roll) => answer(sue, Server.attendance.clear(id, date_of(day), @team_ids[roll]))
    :report(handler, day) => answer(people[handler].client, Server.reports.send(id, date_of(day)))
    :decline(handler, day) =>
      answer(sue, Server.reports.decline(id, date_of(day), people[handler].id))
    :replace_team(team) => {
      name = team_names[team]
      told = answer(sue, Server.teams.remove(id, @team_ids[team], Seen.of(name)))
      if told == "accepted" { @team_ids[team] = sue.send(Server.teams.add(id, name)) }
      told
    }
  }
}

const team_names: List<Name> = ["Main", "Blue", "Green"]

fn Rota.expect_handler(self, scene: Scene, member: Member, handler: Int) {
  row = @squares[handler]
  own = List.filled_by(6, i => i + 1).filter(day => @own_pattern(handler, day) is not none)
  (worked, in_reach) = (
    Pattern.all.map(p => own.count(day => @own_pattern(handler, day) == p and row[day].is_ticked)),
    Pattern.all.map(
      p => own.count(
        day => @own_pattern(handler, day) == p and (row[day].is_ticked or day >= today)
      )
    ),
  )
  shown = scene.sue.send(Server.crew.list(scene.id)).first_where(it => it.id == member.id)
    else panic("not listed")
  expect shown.days == Counts { old: worked[0], new: worked[1] }
  expect shown.qualifies == worked.all(count => count >= 2)
  expect (shown.outlook is none) == shown.qualifies
  expect (shown.outlook is some(:needs_more_days)) == in_reach.any(count => count < 2)
  expect shown.team == team_names[row[today].team]
  expect shown.moves.map(move => move.from)
    == List
      .filled_by(6, i => i + 1)
      .filter(day => row[day].home != row[day - 1].home)
      .map(day => date_of(day))

  expect member.client.send(Server.days.list(scene.id))
      .filter(it => it.is_mine)
      .map(it => (it.date, some(it.pattern), it.i_worked))
    == own.map(day => (date_of(day), @own_pattern(handler, day), row[day].is_ticked))
  expect member.client.send(Server.notes.diary(scene.id))
      .reversed()
      .map(it => (it.date, it.pattern))
    == own.filter(day => day <= today).map(day => (date_of(day), @own_pattern(handler, day)))
  expect member.client.send(Server.reports.list(scene.id))
      .filter(it => not it.is_declined)
      .map(it => (it.date, it.team.id))
    == own
      .filter(day => row[day].is_unanswered())
      .map(day => (date_of(day), @team_ids[row[day].team]))
}

fn Rota.expect_rolls(self, scene: Scene, people: [Member]) {
  listed = scene.sue.send(Server.days.list(scene.id))
  expect listed.size == @calendars.sum(calendar => calendar.count(it => it is not none))
  for shown in listed {
    team = @team_ids.find(shown.team.id) else panic("no such team")
    day = List.filled_by(7, i => date_of(i)).find(shown.date) else panic("no such day")
    members = [0, 1, 2].filter(handler => @squares[handler][day].team == team)
    expect shown.pattern == @calendars[team][day] and shown.has_members == (members.size > 0)
    expect shown.worker_count == members.count(handler => @squares[handler][day].is_ticked)
    lines = scene.sue.send(Server.attendance.roll(scene.id, shown.date, shown.team.id)).lines
    expect lines.map(line => (line.id, line.has_worked)).sorted()
      == members.map(handler => (people[handler].id, @squares[handler][day].is_ticked)).sorted()
    expect lines.filter(line => line.is_covering).map(line => line.id).sorted()
      == members.filter(it => @squares[it][day].home != team).map(it => people[it].id).sorted()
  }
}

test "teams, moves and calendars agree with a paper rota" (changes: Changes) with scenarios {
  set_time_limit(10m)
  play(() => {
    scene = running_trial()
    people = [scene.ann, scene.bo, scene.cy]
    scene.sue.send(Server.days.plan(scene.id, none, february(22), march(2)))
    var rota = Rota {
      team_ids: [0] + team_names[1..].map(name => scene.sue.send(Server.teams.add(scene.id, name))),
      calendars: List.filled(3, List<Pattern?>.filled(7, none)),
      squares: List.filled(3, List.filled(7, Square { team: 0, home: 0 })),
    }

    opening: List<Change> = [:plan(none, 1, 6, :new), :plan(0, 1, 2, :old), :plan(1, 3, 6, :old)]
    for change in opening + changes {
      told = rota.send(scene, people, change)
      var next = copy rota
      is_fair = next.apply(change)
      expect (change, told == "accepted") == (change, is_fair)
      if is_fair { rota = next }
    }

    for handler, member in people { rota.expect_handler(scene, member, handler) }
    rota.expect_rolls(scene, people)
  })
}

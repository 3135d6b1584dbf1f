// Ticking or clearing a whole roll, and the questions that come first.
import widgets/dialog
import widgets/toasts
import ../../share/team { TeamId }
import ../../src/attendance { Roll }

// `team` is the one whose roll is shown. Make this in a view that stays when that changes.
pub helper whole_roll(id: Text, team: TeamId) {
  // Code that's waiting sees a var change, but not a parameter.
  var team_on_screen = team

  task follow_team {
    restart on team

    @team_on_screen = team
  }

  // This reads the roll afresh, since the one that's drawn may lack the latest ticks.
  pub fn tick_everyone(roll: Roll) {
    latest = await Server.attendance.roll(id, roll.date, roll.team.id)
    absent = latest.lines.filter(line => not line.has_worked).map(line => line.id)
    if 0 < absent.size < latest.lines.size {
      is_sure = await confirm_for(
        roll,
        "Add {absent.size.with_noun("handler", "handlers")} to this day's roll?",
        accept: "Add them",
        detail: "It has already been taken. Everyone in {roll.team.name} will be recorded as working.",
      )
      if not is_sure { return }
    }

    await Server.attendance.record(id, roll.date, roll.pattern, absent, true, roll.team.id)
  }

  pub fn clear(roll: Roll) {
    if await confirm_for(roll, "Clear this day's roll?", "Clear it", is_destructive: true) {
      await Server.attendance.clear(id, roll.date, roll.team.id)
    }
  }

  // Asks about one team's roll. It's declined as soon as the screen shows another's.
  fn confirm_for(
    roll: Roll,
    title: Str,
    accept: Str,
    detail: Str = "",
    is_destructive: Bool = false,
  ) -> Bool {
    await race(
      () => {
        await until @team_on_screen != roll.team.id
        toasts.show("This page changed before you could answer “{title}”", kind: :warning)
        false
      },
      () => await dialog.confirm(
        title,
        detail: detail,
        accept: accept,
        is_destructive: is_destructive,
      ),
    )
  }
}

// The page can change under an open dialog or question. What's saved then has to be what its user
// was looking at, or nothing.
import test_tabs { BrowserTab, css }
import server/scenarios { wait }
import ./days
import ./main { play }
import ./scenes { Scene, blue, february, red, swapped_trial }

with scenarios, test_tabs

// ## Another roll comes

type Arrival = other_team | next_day | back | day_planned_for_first_team

// Blue's roll for February 24, on which Cy is ticked and Di isn't.
fn half_taken_roll() -> (Scene, BrowserTab) {
  (scene, _) = swapped_trial()
  scene.sue.send(scene.tick_in_blue(scene.cy, february(24)))
  tab = scene.open(scene.sue, "/days/2027-02-24?team={red}")
  tab.click("Blue")
  (scene, tab)
}

fn shown_roll(tab: BrowserTab) -> List<Text> { tab.texts(css(".headline, .teams [aria-current]")) }

test "whatever is open about a roll goes when another roll comes, however it comes" {
  set_time_limit(10m)
  (button, arrival) = (each("Clear", "Tick everyone", "Add cover"), each(Arrival.all))
  play(() => {
    (scene, tab) = half_taken_roll()
    if arrival is :day_planned_for_first_team {
      scene.sue.send(Server.days.plan(scene.id, none, february(24), february(24), red))
      tab.visit("/trials/{scene.id}/days/2027-02-24")
    }

    if arrival is :other_team | :next_day {
      tab.set_network(:late_reply(1s), only: "attendance/roll")
      tab.click(if arrival is :other_team { "Red" } else { "Next day" })
    }

    tab.click(button)
    expect shown_roll(tab) == ["Wednesday, Feb 24", "Blue"] and tab.is_visible(css("dialog"))
    if arrival is :back { tab.back() }
    scene.sue.send(Server.days.plan(scene.id, :old, february(24), february(24), red))
    before = scene.sue.send(Server.days.list(scene.id))
    wait(5s)
    expect shown_roll(tab) != ["Wednesday, Feb 24", "Blue"]
    expect not tab.is_visible(css("dialog"))
    expect scene.sue.send(Server.days.list(scene.id)) == before
  })
}

test "a slow \"Tick everyone\" doesn't ask over another roll, and still ticks an empty one" {
  (link, is_link_first, is_empty) = (each("Red", "Next day"), each(false, true), each(false, true))
  play(() => {
    (scene, tab) = half_taken_roll()
    if is_empty { tab.click("cy worked") }
    for button in if is_link_first { [link, "Tick everyone"] } else { ["Tick everyone", link] } {
      tab.set_network(:late_reply(if button == link { 500ms } else { 1s }), only: "attendance/roll")
      tab.click(button)
    }

    wait(5s)
    expect shown_roll(tab) != ["Wednesday, Feb 24", "Blue"]
    expect not tab.is_visible(css("dialog"))
    on_the_day = scene.sue.send(Server.days.list(scene.id)).filter(day => day.date == february(24))
    expect on_the_day.map(day => (day.team.id, day.worker_count))
      == [(red, 0), (blue, if is_empty { 2 } else { 1 })]
  })
}

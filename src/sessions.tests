// How long a session lasts, since crews share computers with their supervisors.
import test_tabs { BrowserTab, open_tab }
import server/scenarios { wait }
import ../share/note { Note }
import ./account { sign_in_by_form }
import ./main { play }
import ./scenes { Scene, february, worked_trial }

with scenarios, test_tabs

const remark = "My back hurts"

// Ann has a note, and signs in to read it.
fn reading_notes() -> (Scene, BrowserTab) {
  scene = worked_trial()
  scene.note(scene.ann, february(22), Note { tiredness: :spent, remark })
  tab = open_tab("/trials/{scene.id}/notes")
  sign_in_by_form(tab, "ann", "a-password")
  expect tab.screen().contains(remark)
  (scene, tab)
}

test "the next person at a computer gets the sign-in form, and no notes" {
  play(() => {
    (scene, at_nine) = reading_notes()
    at_nine.close()
    wait(25m)
    later = open_tab("/trials/{scene.id}/notes")
    expect later.screen().contains(remark)
    later.close()
    wait(35m)
    at_ten = open_tab("/trials/{scene.id}/notes")
    expect at_ten.is_visible("Sign in") and not at_ten.received_text().contains(remark)
  })
}

test "someone who uses the app all day has to sign in again after 12 hours" {
  play(() => {
    (_, tab) = (worked_trial(), open_tab("/"))
    sign_in_by_form(tab, "bo", "a-password")
    tab.close()

    // That's from 09:20 to 20:40.
    for _ in 0..35 {
      wait(20m)
      visit = open_tab("/")
      expect visit.is_visible("Terminal 2 ramp")
      visit.close()
    }

    wait(25m)
    too_late = open_tab("/")
    expect too_late.is_visible("Sign in") and not too_late.is_visible("Terminal 2 ramp")
  })
}

import test_tabs { open_tab }
import server/scenarios
import ./account { join_by_form }
import ./main { play }

with scenarios

test "a newcomer has no trials, and a sign-out clears every tab" with test_tabs {
  play(() => {
    tab = open_tab("/")
    join_by_form(tab, "ann")
    expect tab.is_visible("You aren't on a crew yet")
    open_tab("/account").click("Sign out")
    expect tab.is_visible("Sign in")
  })
}

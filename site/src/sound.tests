import test_tabs { wait }
import ./helpers { open_game }

test "sound starts off, and can be switched during a flush" with test_tabs {
  tab = open_game()
  expect not tab.is_checked("Sound")
  tab.click("Open the gate")
  for _ in 0..3 {
    tab.click("Sound")
    wait(1s)
  }

  expect tab.is_checked("Sound") and tab.browser_messages().is_empty()
}

import test_tabs { open_tab }
import server/scenarios
import ./main { play }

test "a visitor is told when nothing has been published" with scenarios, test_tabs {
  play(() => {
    expect open_tab("/editions").is_visible("No terms have been published yet.")
  })
}

// What a fresh deal may be, once the lid has been closed.
import test_tabs { BrowserTab, open_blank_tab }
import ./playing { her_pose }

with test_tabs

// With reduced motion, the verdict comes at once.
fn open_quick_game(address: Str) -> BrowserTab {
  tab = open_blank_tab()
  tab.set_frame_rate(1)
  tab.set_reduced_motion(true)
  tab.visit(address)
  tab
}

const miss: List<Text> = ["Drop the curtain", "Spine: Left", "Close the lid"]

test "sixty misses in New York never bring the same pose twice running" {
  set_time_limit(5m)
  tab = open_quick_game("/?city=new_york&pose=1")
  for _ in 0..60 {
    missed = her_pose(tab)
    for step in miss + ["Try a new pose"] { tab.click(step) }
    expect her_pose(tab) != missed
  }
}

import json
import test_tabs { css }
import ../picture/camera { furthest_poses }
import ../player { choose_from_board, open_game }
import ../rules/delivery { Layout }
import ../rules/pose { Pose, parked }

with test_tabs

test "the job's tag is in the window, and never covers the digger or a tool" {
  set_time_limit(120s)
  tab = open_game()
  tab.store(:local, "progress", `{"done":["dinosaur"]}`)
  for pose in [
    parked,
    Pose { ..furthest_poses[0], drive: 300 },
    furthest_poses[1],
    furthest_poses[2],
  ] {
    tab.store(:local, "loads", json.encode(Map.of([Job.dinosaur], job => (job, Layout { pose }))))
    tab.reload()
    choose_from_board(tab, 6)
    for (across, down) in [
      (320, 568), (390, 800), (568, 320), (667, 375), (700, 1000), (1280, 720),
    ] {
      tab.resize(across, down)
      tag = tab.bounding_box(css(".job-tag"))
      expect tag.y >= 0.0 and tag.y + tag.height <= F64(down)

      // A group's box is looser than what's drawn, and nothing is drawn outside the picture.
      if tag.y + tag.height <= tab.bounding_box(css("#scene")).y { continue }
      covered = tab.bounding_boxes(css(".digger, #scene .tool")).filter(it => it.overlaps(tag))
      expect (pose, across, covered) == (pose, across, [])
    }
  }
}

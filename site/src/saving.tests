// Saving loads and starting over, in one tab. several_tabs.tests has the rest.
import random
import test_tabs { BrowserTab, css, wait }
import ./player {
  choose_job, done_jobs, drawn_digger, drive_to, load_for_farm, make_trip, open_game, readings,
  start_over, transform_of,
}
import ./rules/pose { Lever }

with test_tabs

test "each job keeps its own load, and a moving lever doesn't carry over" {
  tab = open_game()
  load_for_farm(tab)
  tab.type("Drive", "200")
  choose_job(tab, "Quarry")
  wait(3s)
  expect tab.value("Drive") == "-460"
  expect tab.texts(css(".tool-row strong")) == ["Big bucket", "Rock breaker"]
  choose_job(tab, "Farm")
  expect tab.value("Drive") == "300" and tab.is_visible("1 of 1 aboard")
}

test "a load is still there after a reload" {
  tab = open_game()
  load_for_farm(tab)
  tab.reload()
  expect tab.value("Drive") == "300" and tab.is_visible("1 of 1 aboard")
  tab.set_frame_rate(10)
  make_trip(tab)
  expect done_jobs(tab) == ["Farm"]
}

// Where everything on the trailer is drawn, and what it weighs.
fn drawn_load(tab: BrowserTab, job: Job) -> List<Text> {
  choose_job(tab, job.label())
  tools = job.tools().map(tool => transform_of(tab, "#scene .for-{tool.name}"))
  drawn_digger(tab) + tools + readings(tab) + ["{tab.count(css(".upper.backward"))}"]
}

fn make_random_move(tab: BrowserTab, job: Job, edit rng: random.Rng) {
  choose_job(tab, job.label())
  match rng.below(12) {
    0 => start_over(tab)
    1 | 2 => tab.click("Turn round")
    3..=6 => {
      lever = rng.choice(Lever.all) else panic("there are levers")
      tab.type(lever.label, "{rng.between(lever.least / 20, lever.most / 20) * 20}")

      // The lever is often still moving when the job is left.
      wait(500ms)
    }
    else => {
      row = rng.between(1, job.tools().size)
      button = css(".tool-row:nth-of-type({row}) button:nth-of-type({rng.between(1, 4)})")
      tab.click(
        if tab.is_enabled(button) {
          button
        } else {
          css(".tool-row:nth-of-type({row}) button:last-of-type")
        }
      )
    }
  }
}

test "whatever has been done, each job's load is the same after a reload" {
  set_time_limit(120s)
  var rng = random.new(each(1..=3))
  jobs = [Job.beach, :dinosaur]
  tab = open_game()
  for _ in 0..5 {
    for _ in 0..8 { make_random_move(tab, jobs[rng.below(2)], edit rng) }
    choose_job(tab, "Farm")
    before = [drawn_load(tab, jobs[0]), drawn_load(tab, jobs[1])]
    tab.reload()
    expect [drawn_load(tab, jobs[0]), drawn_load(tab, jobs[1])] == before
  }
}

test "with no room to save anything, each job still keeps its load" {
  tab = open_game()
  tab.set_storage_full(true)
  load_for_farm(tab)
  choose_job(tab, "Quarry")
  drive_to(tab, 200)
  choose_job(tab, "Farm")
  expect tab.value("Drive") == "300" and tab.is_visible("1 of 1 aboard")
  choose_job(tab, "Quarry")
  expect tab.value("Drive") == "200"
}

test "a saved load that breaks the rules isn't used, and costs no stars" {
  // These have a boom that's past its limit, and a bucket that's inside the trailer.
  boom = each(241, 60)
  tab = open_game()
  tab.store(:local, "progress", `{"done":["beach"]}`)
  text = `[["farm",{"pose":{"drive":150,"boom":BOOM,"stick":-360,"bucket":-260}}]]`
  tab.store(:local, "loads", text.replace("BOOM", "{boom}"))
  tab.reload()
  expect tab.value("Drive") == "-460" and done_jobs(tab) == ["Beach"]
  tab.store(:local, "loads", text.replace("BOOM", "240"))
  tab.reload()
  expect tab.value("Drive") == "150"
}

test "starting over asks first" {
  tab = open_game()
  load_for_farm(tab)
  tab.click("Start over")
  tab.click("No, keep it")
  expect tab.value("Drive") == "300"
  start_over(tab)
  expect tab.value("Drive") == "-460" and tab.is_visible("0 of 1 aboard")
}

test "a saved load that has no round opens, and starting over empties it" {
  tab = open_game()
  text = `[["farm",{"pose":{"drive":300,"boom":24,"stick":-600,"bucket":-480}}]]`
  tab.store(:local, "loads", text)
  tab.reload()
  expect tab.value("Drive") == "300"
  start_over(tab)
  tab.reload()
  expect tab.value("Drive") == "-460"
}

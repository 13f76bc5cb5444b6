import json
import random
import test_tabs { BrowserTab, css, wait }
import ./player {
  advice, copy_answer, choose_from_board, job_tag, choose_job, drive_to, load_for_farm, make_trip,
  open_game, transform_of,
}
import ./rules/job { first_jobs }
import ./rules/pose { Lever }

with test_tabs

fn current_job(tab: BrowserTab) -> List<Text> { tab.texts(css("[aria-selected=true] .place")) }

fn done_jobs(tab: BrowserTab) -> List<Text> { tab.texts(css(".done + .place")) }

test "arriving earns a star, which is still there after a reload" {
  tab = open_game()
  load_for_farm(tab)
  expect done_jobs(tab) == []
  make_trip(tab)
  expect done_jobs(tab) == ["Farm"]
  tab.click("Next job")
  expect current_job(tab) == ["Beach"] and tab.is_visible("0 of 2 aboard")
  tab.reload()
  expect current_job(tab) == ["Beach"] and done_jobs(tab) == ["Farm"]
}

test "a crash earns nothing, and nor does a trip that's left for another job" {
  tab = open_game()
  drive_to(tab, 300)
  tab.click("Load the small bucket")
  make_trip(tab)
  expect not tab.is_visible("Next job")
  tab.click("Start over")
  tab.click("Yes, unload it")
  load_for_farm(tab)
  tab.click("Go!")
  wait(3s)
  choose_job(tab, "School")
  wait(20s)
  expect done_jobs(tab) == [] and tab.is_visible("Go!")
  choose_job(tab, "Farm")
  wait(20s)
  expect done_jobs(tab) == [] and tab.is_visible("Go!") and tab.is_visible("1 of 1 aboard")
}

test "the last job to be done says that they all are" {
  tab = open_game()
  tab.store(:local, "stars", json.encode(Progress { done: all_jobs[1..] }))
  load_for_farm(tab)
  make_trip(tab)
  expect advice(tab).contains("every job done") and not tab.is_visible("Next job")
  tab.reload()
  expect current_job(tab) == ["Farm"] and done_jobs(tab).size == 6
}

test "the six-job page's stars and loads are kept, and play goes on through all sixty" {
  set_time_limit(120s)
  tab = open_game()
  names = ["farm", "beach", "school", "quarry", "mountain", "dinosaur"]
  tab.store(:local, "progress", `{"done":["farm","beach","school","quarry","mountain","dinosaur"]}`)
  load = `["NAME",{"pose":{"drive":DRIVE,"boom":24,"stick":-600,"bucket":-480,"facing":"forward"},`
    + `"spots":[["TOOL",{"x":8000,"y":1500,"is_upright":true}]]}]`
  loads = List.filled_by(6, i => {
    tool = if i == 0 { "small_bucket" } else { "big_bucket" }
    load.replace("NAME", names[i]).replace("DRIVE", "{200 + 10 * i}").replace("TOOL", tool)
  })

  tab.store(:local, "loads", "[{loads.join(",")}]")
  before = ["progress", "loads"].map(key => tab.stored(:local, key))
  tab.reload()
  expect job_tag(tab) == "Job 7: Squeeze" and done_jobs(tab).size == 6
  for i, job in first_jobs {
    choose_job(tab, job.label())
    expect tab.value("Drive") == "{200 + 10 * i}" and tab.value("Boom") == "24"
    expect tab.is_visible("1 of {job.tools().size} aboard")
  }

  tab.set_frame_rate(10)
  choose_from_board(tab, 60)
  copy_answer(tab, Job.later(60).answer())
  made = tab.texts(css(".gauge .reading"))
  make_trip(tab)
  tab.click("Next job")
  expect job_tag(tab) == "Job 7: Squeeze"
  tab.reload()
  choose_from_board(tab, 60)
  expect job_tag(tab) == "Job 60: Balance" and tab.count(css(".job-tag .done")) == 1
  expect tab.texts(css(".gauge .reading")) == made and tab.is_visible("2 of 2 aboard")

  // A tab that still has the old page can read these, and so won't save over them.
  expect ["progress", "loads"].map(key => tab.stored(:local, key)) == before
}

test "the job after the sixth is the seventh" {
  tab = open_game()
  choose_job(tab, "Dino dig")
  copy_answer(tab, Job.dinosaur.answer())
  make_trip(tab)
  tab.click("Next job")
  expect job_tag(tab) == "Job 7: Squeeze" and current_job(tab) == []
}

test "each job keeps its own load, and a moving lever doesn't carry over" {
  tab = open_game()
  load_for_farm(tab)
  tab.type("Drive", "200")
  choose_job(tab, "Quarry")
  wait(3s)
  expect tab.value("Drive") == "-460"
  expect tab.texts(css(".tool-row strong")) == ["Big bucket", "Rock breaker"]
  choose_job(tab, "Farm")
  expect tab.value("Drive") == "300" and tab.is_visible("1 of 1 aboard")
}

test "a load is still there after a reload" {
  tab = open_game()
  load_for_farm(tab)
  tab.reload()
  expect tab.value("Drive") == "300" and tab.is_visible("1 of 1 aboard")
  tab.set_frame_rate(10)
  make_trip(tab)
  expect done_jobs(tab) == ["Farm"]
}

// Where everything on the trailer is drawn, and what it weighs.
fn drawn_load(tab: BrowserTab, job: Job) -> List<Text> {
  choose_job(tab, job.label())
  parts = [".digger", ".boom", ".stick", ".bucket"].map(part => transform_of(tab, part))
  tools = job.tools().map(tool => transform_of(tab, "#scene .for-{tool.name}"))
  parts + tools + tab.texts(css(".gauge .reading")) + ["{tab.count(css(".upper.backward"))}"]
}

fn make_random_move(tab: BrowserTab, job: Job, edit rng: random.Rng) {
  choose_job(tab, job.label())
  match rng.below(12) {
    0 => {
      tab.click("Start over")
      tab.click("Yes, unload it")
    }
    1 | 2 => tab.click("Turn round")
    3..=6 => {
      lever = rng.choice(Lever.all) else panic("there are levers")
      tab.type(lever.label, "{rng.between(lever.least / 20, lever.most / 20) * 20}")

      // The lever is often still moving when the job is left.
      wait(500ms)
    }
    else => {
      row = rng.between(1, job.tools().size)
      button = css(".tool-row:nth-of-type({row}) button:nth-of-type({rng.between(1, 4)})")
      tab.click(
        if tab.is_enabled(button) {
          button
        } else {
          css(".tool-row:nth-of-type({row}) button:last-of-type")
        }
      )
    }
  }
}

test "whatever has been done, each job's load is the same after a reload" {
  set_time_limit(120s)
  var rng = random.new(each(1..=3))
  jobs = [Job.beach, :dinosaur]
  tab = open_game()
  for _ in 0..5 {
    for _ in 0..8 { make_random_move(tab, jobs[rng.below(2)], edit rng) }
    choose_job(tab, "Farm")
    before = [drawn_load(tab, jobs[0]), drawn_load(tab, jobs[1])]
    tab.reload()
    expect [drawn_load(tab, jobs[0]), drawn_load(tab, jobs[1])] == before
  }
}

test "with no room to save anything, each job still keeps its load" {
  tab = open_game()
  tab.set_storage_full(true)
  load_for_farm(tab)
  choose_job(tab, "Quarry")
  drive_to(tab, 200)
  choose_job(tab, "Farm")
  expect tab.value("Drive") == "300" and tab.is_visible("1 of 1 aboard")
  choose_job(tab, "Quarry")
  expect tab.value("Drive") == "200"
}

test "two tabs that play different jobs keep each other's loads" {
  (first, second) = (open_game(), open_game())
  choose_job(second, "Quarry")
  first.type("Drive", "300")
  drive_to(second, 200)
  choose_job(second, "Farm")
  choose_job(first, "Quarry")
  expect second.value("Drive") == "300" and first.value("Drive") == "200"
}

test "a saved load that breaks the rules isn't used, and costs no stars" {
  // These have a boom that's past its limit, and a bucket that's inside the trailer.
  boom = each(241, 60)
  tab = open_game()
  tab.store(:local, "progress", `{"done":["beach"]}`)
  text = `[["farm",{"pose":{"drive":150,"boom":BOOM,"stick":-360,"bucket":-260}}]]`
  tab.store(:local, "loads", text.replace("BOOM", "{boom}"))
  tab.reload()
  expect tab.value("Drive") == "-460" and done_jobs(tab) == ["Beach"]
  tab.store(:local, "loads", text.replace("BOOM", "240"))
  tab.reload()
  expect tab.value("Drive") == "150"
}

test "starting over asks first" {
  tab = open_game()
  load_for_farm(tab)
  tab.click("Start over")
  tab.click("No, keep it")
  expect tab.value("Drive") == "300"
  tab.click("Start over")
  tab.click("Yes, unload it")
  expect tab.value("Drive") == "-460" and tab.is_visible("0 of 1 aboard")
}

test "a hint is for the job in hand, and stays until the next move" {
  tab = open_game()
  choose_job(tab, "Quarry")
  expect advice(tab).starts_with("There are rocks to break.")
  tab.click("Hint")
  expect advice(tab).starts_with("Turn the digger round")
  drive_to(tab, -400)
  expect advice(tab) == "Drive the digger all the way onto the trailer."
}

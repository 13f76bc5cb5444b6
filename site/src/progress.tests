import json
import random
import test_tabs { BrowserTab, css, wait }
import ./player {
  advice, choose_from_board, choose_job, copy_answer, do_farm, drawn_digger, drive_to, job_tag,
  load_for_farm, make_trip, open_game, readings, star, start_over, transform_of,
}
import ./rules/job { first_jobs }
import ./rules/pose { Lever }

with test_tabs

fn current_job(tab: BrowserTab) -> List<Text> { tab.texts(css("[aria-selected=true] .place")) }

fn done_jobs(tab: BrowserTab) -> List<Text> { tab.texts(css(".done + .place")) }

test "arriving earns a star, which is still there after a reload" {
  tab = open_game()
  load_for_farm(tab)
  expect done_jobs(tab) == []
  make_trip(tab)
  expect done_jobs(tab) == ["Farm"]
  tab.click("Next job")
  expect current_job(tab) == ["Beach"] and tab.is_visible("0 of 2 aboard")
  tab.reload()
  expect current_job(tab) == ["Beach"] and done_jobs(tab) == ["Farm"]
}

test "a crash earns nothing, and nor does a trip that's left for another job" {
  tab = open_game()
  drive_to(tab, 300)
  tab.click("Load the small bucket")
  make_trip(tab)
  expect not tab.is_visible("Next job")
  start_over(tab)
  load_for_farm(tab)
  tab.click("Go!")
  wait(3s)
  choose_job(tab, "School")
  wait(20s)
  expect done_jobs(tab) == [] and tab.is_visible("Go!")
  choose_job(tab, "Farm")
  wait(20s)
  expect done_jobs(tab) == [] and tab.is_visible("Go!") and tab.is_visible("1 of 1 aboard")
}

test "the last job to be done says that they all are" {
  var all_but_farm = Stars()
  for job in all_jobs[1..] {
    if job.number() % 2 == 0 { all_but_farm.note_help(job) }
    all_but_farm.arrive(job, 0)
  }

  tab = open_game()
  tab.store(:local, "stars", json.encode(all_but_farm))
  load_for_farm(tab)
  make_trip(tab)
  expect advice(tab).contains("every job done") and not tab.is_visible("Next job")
  tab.reload()
  expect current_job(tab) == ["Farm"] and done_jobs(tab).size == 6
}

test "the six-job page's stars and loads are kept, and play goes on through all sixty" {
  set_time_limit(120s)
  tab = open_game()
  names = ["farm", "beach", "school", "quarry", "mountain", "dinosaur"]
  tab.store(:local, "progress", `{"done":["farm","beach","school","quarry","mountain","dinosaur"]}`)
  load = `["NAME",{"pose":{"drive":DRIVE,"boom":24,"stick":-600,"bucket":-480,"facing":"forward"},`
    + `"spots":[["TOOL",{"x":8000,"y":1500,"is_upright":true}]]}]`
  loads = List.filled_by(6, i => {
    tool = if i == 0 { "small_bucket" } else { "big_bucket" }
    load.replace("NAME", names[i]).replace("DRIVE", "{200 + 10 * i}").replace("TOOL", tool)
  })

  tab.store(:local, "loads", "[{loads.join(",")}]")
  before = ["progress", "loads"].map(key => tab.stored(:local, key))
  tab.reload()
  expect job_tag(tab) == "Job 7: Squeeze" and tab.count(css("[role=tab] .gold")) == 6
  for i, job in first_jobs {
    choose_job(tab, job.label())
    expect tab.value("Drive") == "{200 + 10 * i}" and tab.value("Boom") == "24"
    expect tab.is_visible("1 of {job.tools().size} aboard")
  }

  tab.set_frame_rate(10)
  choose_from_board(tab, 60)
  copy_answer(tab, Job.later(60).answer())
  made = readings(tab)
  make_trip(tab)
  tab.click("Next job")
  expect job_tag(tab) == "Job 7: Squeeze"
  tab.reload()
  choose_from_board(tab, 60)
  expect job_tag(tab) == "Job 60: Balance" and tab.count(css(".job-tag .done")) == 1
  expect readings(tab) == made and tab.is_visible("2 of 2 aboard")

  // A tab that still has the old page can read these, and so won't save over them.
  expect ["progress", "loads"].map(key => tab.stored(:local, key)) == before
}

test "the job after the sixth is the seventh" {
  set_time_limit(120s)
  tab = open_game()
  choose_job(tab, "Dino dig")
  copy_answer(tab, Job.dinosaur.answer())
  make_trip(tab)
  tab.click("Next job")
  expect job_tag(tab) == "Job 7: Squeeze" and current_job(tab) == []
}

test "each job keeps its own load, and a moving lever doesn't carry over" {
  tab = open_game()
  load_for_farm(tab)
  tab.type("Drive", "200")
  choose_job(tab, "Quarry")
  wait(3s)
  expect tab.value("Drive") == "-460"
  expect tab.texts(css(".tool-row strong")) == ["Big bucket", "Rock breaker"]
  choose_job(tab, "Farm")
  expect tab.value("Drive") == "300" and tab.is_visible("1 of 1 aboard")
}

test "a load is still there after a reload" {
  tab = open_game()
  load_for_farm(tab)
  tab.reload()
  expect tab.value("Drive") == "300" and tab.is_visible("1 of 1 aboard")
  tab.set_frame_rate(10)
  make_trip(tab)
  expect done_jobs(tab) == ["Farm"]
}

// Where everything on the trailer is drawn, and what it weighs.
fn drawn_load(tab: BrowserTab, job: Job) -> List<Text> {
  choose_job(tab, job.label())
  tools = job.tools().map(tool => transform_of(tab, "#scene .for-{tool.name}"))
  drawn_digger(tab) + tools + readings(tab) + ["{tab.count(css(".upper.backward"))}"]
}

fn make_random_move(tab: BrowserTab, job: Job, edit rng: random.Rng) {
  choose_job(tab, job.label())
  match rng.below(12) {
    0 => start_over(tab)
    1 | 2 => tab.click("Turn round")
    3..=6 => {
      lever = rng.choice(Lever.all) else panic("there are levers")
      tab.type(lever.label, "{rng.between(lever.least / 20, lever.most / 20) * 20}")

      // The lever is often still moving when the job is left.
      wait(500ms)
    }
    else => {
      row = rng.between(1, job.tools().size)
      button = css(".tool-row:nth-of-type({row}) button:nth-of-type({rng.between(1, 4)})")
      tab.click(
        if tab.is_enabled(button) {
          button
        } else {
          css(".tool-row:nth-of-type({row}) button:last-of-type")
        }
      )
    }
  }
}

test "whatever has been done, each job's load is the same after a reload" {
  set_time_limit(120s)
  var rng = random.new(each(1..=3))
  jobs = [Job.beach, :dinosaur]
  tab = open_game()
  for _ in 0..5 {
    for _ in 0..8 { make_random_move(tab, jobs[rng.below(2)], edit rng) }
    choose_job(tab, "Farm")
    before = [drawn_load(tab, jobs[0]), drawn_load(tab, jobs[1])]
    tab.reload()
    expect [drawn_load(tab, jobs[0]), drawn_load(tab, jobs[1])] == before
  }
}

test "with no room to save anything, each job still keeps its load" {
  tab = open_game()
  tab.set_storage_full(true)
  load_for_farm(tab)
  choose_job(tab, "Quarry")
  drive_to(tab, 200)
  choose_job(tab, "Farm")
  expect tab.value("Drive") == "300" and tab.is_visible("1 of 1 aboard")
  choose_job(tab, "Quarry")
  expect tab.value("Drive") == "200"
}

test "a saved load that breaks the rules isn't used, and costs no stars" {
  // These have a boom that's past its limit, and a bucket that's inside the trailer.
  boom = each(241, 60)
  tab = open_game()
  tab.store(:local, "progress", `{"done":["beach"]}`)
  text = `[["farm",{"pose":{"drive":150,"boom":BOOM,"stick":-360,"bucket":-260}}]]`
  tab.store(:local, "loads", text.replace("BOOM", "{boom}"))
  tab.reload()
  expect tab.value("Drive") == "-460" and done_jobs(tab) == ["Beach"]
  tab.store(:local, "loads", text.replace("BOOM", "240"))
  tab.reload()
  expect tab.value("Drive") == "150"
}

test "starting over asks first" {
  tab = open_game()
  load_for_farm(tab)
  tab.click("Start over")
  tab.click("No, keep it")
  expect tab.value("Drive") == "300"
  start_over(tab)
  expect tab.value("Drive") == "-460" and tab.is_visible("0 of 1 aboard")
}

test "a saved load that has no round opens, and starting over empties it" {
  tab = open_game()
  text = `[["farm",{"pose":{"drive":300,"boom":24,"stick":-600,"bucket":-480}}]]`
  tab.store(:local, "loads", text)
  tab.reload()
  expect tab.value("Drive") == "300"
  start_over(tab)
  tab.reload()
  expect tab.value("Drive") == "-460"
}

test "help earns a silver star until starting over, and a gold one stays gold" {
  set_time_limit(120s)
  tab = open_game()
  tab.click("Show me")
  tab.reload()
  expect tab.count(css(".silhouette")) == 0 and star(tab) is none
  do_farm(tab)
  expect star(tab) == "Silver star"

  // Either star counts as done.
  tab.reload()
  expect job_tag(tab) == "Job 2: Beach" and done_jobs(tab) == ["Farm"]
  choose_job(tab, "Farm")
  make_trip(tab)
  expect advice(tab).starts_with("You made it!") and star(tab) == "Silver star"

  start_over(tab)
  expect star(tab) == "Silver star"
  do_farm(tab)
  expect star(tab) == "Gold star"

  start_over(tab)
  tab.click("Show me")
  do_farm(tab)
  expect star(tab) == "Gold star"
  tab.reload()
  expect tab.texts(css(".gold + .place")) == ["Farm"]
}

test "help counts just in its own job, and only starting that one over ends it" {
  set_time_limit(120s)
  (helped, restarted, earned) =
    each(("Farm", "Beach", "Silver star"), ("Beach", "Quarry", "Gold star"))

  tab = open_game()
  choose_job(tab, helped)
  for _ in 0..2 { tab.click("Show me") }
  choose_job(tab, restarted)
  start_over(tab)
  choose_job(tab, "Farm")
  tab.click("Start over")
  tab.click("No, keep it")
  do_farm(tab)
  expect star(tab) == earned
}

test "a star from the six-job page stays gold after a trip with help" {
  tab = open_game()
  tab.store(:local, "progress", `{"done":["farm"]}`)
  tab.click("Show me")
  do_farm(tab)
  expect star(tab) == "Gold star"
}

test "with no room to save anything, Show me still works, for a silver star" {
  tab = open_game()
  tab.set_storage_full(true)
  tab.click("Show me")
  expect tab.count(css(".silhouette")) == 2
  do_farm(tab)
  expect star(tab) == "Silver star"
}

import json
import test_tabs { BrowserTab, css, wait }
import ./player {
  advice, choose_from_board, choose_job, copy_answer, do_farm, done_jobs, drive_to, job_tag,
  load_for_farm, make_trip, open_game, readings, star, start_over,
}
import ./rules/job { first_jobs }

with test_tabs

fn current_job(tab: BrowserTab) -> List<Text> { tab.texts(css("[aria-selected=true] .place")) }

test "arriving earns a star, which is still there after a reload" {
  tab = open_game()
  load_for_farm(tab)
  expect done_jobs(tab) == []
  make_trip(tab)
  expect done_jobs(tab) == ["Farm"]
  tab.click("Next job")
  expect current_job(tab) == ["Beach"] and tab.is_visible("0 of 2 aboard")
  tab.reload()
  expect current_job(tab) == ["Beach"] and done_jobs(tab) == ["Farm"]
}

test "a crash earns nothing, and nor does a trip that's left for another job" {
  tab = open_game()
  drive_to(tab, 300)
  tab.click("Load the small bucket")
  make_trip(tab)
  expect not tab.is_visible("Next job")
  start_over(tab)
  load_for_farm(tab)
  tab.click("Go!")
  wait(3s)
  choose_job(tab, "School")
  wait(20s)
  expect done_jobs(tab) == [] and tab.is_visible("Go!")
  choose_job(tab, "Farm")
  wait(20s)
  expect done_jobs(tab) == [] and tab.is_visible("Go!") and tab.is_visible("1 of 1 aboard")
}

test "the last job to be done says that they all are" {
  var all_but_farm = Stars()
  for job in all_jobs[1..] {
    if job.number() % 2 == 0 { all_but_farm.note_help(job) }
    all_but_farm.arrive(job, 0)
  }

  tab = open_game()
  tab.store(:local, "stars", json.encode(all_but_farm))
  load_for_farm(tab)
  make_trip(tab)
  expect advice(tab).contains("every job done") and not tab.is_visible("Next job")
  tab.reload()
  expect current_job(tab) == ["Farm"] and done_jobs(tab).size == 6
}

test "the six-job page's stars and loads are kept, and play goes on through all sixty" {
  set_time_limit(120s)
  tab = open_game()
  names = ["farm", "beach", "school", "quarry", "mountain", "dinosaur"]
  tab.store(:local, "progress", `{"done":["farm","beach","school","quarry","mountain","dinosaur"]}`)
  load = `["NAME",{"pose":{"drive":DRIVE,"boom":24,"stick":-600,"bucket":-480,"facing":"forward"},`
    + `"spots":[["TOOL",{"x":8000,"y":1500,"is_upright":true}]]}]`
  loads = List.filled_by(6, i => {
    tool = if i == 0 { "small_bucket" } else { "big_bucket" }
    load.replace("NAME", names[i]).replace("DRIVE", "{200 + 10 * i}").replace("TOOL", tool)
  })

  tab.store(:local, "loads", "[{loads.join(",")}]")
  before = ["progress", "loads"].map(key => tab.stored(:local, key))
  tab.reload()
  expect job_tag(tab) == "Job 7: Squeeze" and tab.count(css("[role=tab] .gold")) == 6
  for i, job in first_jobs {
    choose_job(tab, job.label())
    expect tab.value("Drive") == "{200 + 10 * i}" and tab.value("Boom") == "24"
    expect tab.is_visible("1 of {job.tools().size} aboard")
  }

  tab.set_frame_rate(10)
  choose_from_board(tab, 60)
  copy_answer(tab, Job.later(60).answer())
  made = readings(tab)
  make_trip(tab)
  tab.click("Next job")
  expect job_tag(tab) == "Job 7: Squeeze"
  tab.reload()
  choose_from_board(tab, 60)
  expect job_tag(tab) == "Job 60: Balance" and tab.count(css(".job-tag .done")) == 1
  expect readings(tab) == made and tab.is_visible("2 of 2 aboard")

  // A tab that still has the old page can read these, and so won't save over them.
  expect ["progress", "loads"].map(key => tab.stored(:local, key)) == before
}

test "the job after the sixth is the seventh" {
  set_time_limit(120s)
  tab = open_game()
  choose_job(tab, "Dino dig")
  copy_answer(tab, Job.dinosaur.answer())
  make_trip(tab)
  tab.click("Next job")
  expect job_tag(tab) == "Job 7: Squeeze" and current_job(tab) == []
}

test "help earns a silver star until starting over, and a gold one stays gold" {
  set_time_limit(120s)
  tab = open_game()
  tab.click("Show me")
  tab.reload()
  expect tab.count(css(".silhouette")) == 0 and star(tab) is none
  do_farm(tab)
  expect star(tab) == "Silver star"

  // Either star counts as done.
  tab.reload()
  expect job_tag(tab) == "Job 2: Beach" and done_jobs(tab) == ["Farm"]
  choose_job(tab, "Farm")
  make_trip(tab)
  expect advice(tab).starts_with("You made it!") and star(tab) == "Silver star"

  start_over(tab)
  expect star(tab) == "Silver star"
  do_farm(tab)
  expect star(tab) == "Gold star"

  start_over(tab)
  tab.click("Show me")
  do_farm(tab)
  expect star(tab) == "Gold star"
  tab.reload()
  expect tab.texts(css(".gold + .place")) == ["Farm"]
}

test "help counts just in its own job, and only starting that one over ends it" {
  set_time_limit(120s)
  (helped, restarted, earned) =
    each(("Farm", "Beach", "Silver star"), ("Beach", "Quarry", "Gold star"))

  tab = open_game()
  choose_job(tab, helped)
  for _ in 0..2 { tab.click("Show me") }
  choose_job(tab, restarted)
  start_over(tab)
  choose_job(tab, "Farm")
  tab.click("Start over")
  tab.click("No, keep it")
  do_farm(tab)
  expect star(tab) == earned
}

test "a star from the six-job page stays gold after a trip with help" {
  tab = open_game()
  tab.store(:local, "progress", `{"done":["farm"]}`)
  tab.click("Show me")
  do_farm(tab)
  expect star(tab) == "Gold star"
}

test "with no room to save anything, Show me still works, for a silver star" {
  tab = open_game()
  tab.set_storage_full(true)
  tab.click("Show me")
  expect tab.count(css(".silhouette")) == 2
  do_farm(tab)
  expect star(tab) == "Silver star"
}

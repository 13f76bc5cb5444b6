// What one tab does to the loads, the stars and the outline in others.
import random
import test_tabs { BrowserTab, css, wait }
import ./player {
  advice, choose_from_board, choose_job, copy_answer, do_farm, drive_to, load_for_farm, make_trip,
  open_game, resume_in, star, start_over,
}
import ./rules/job { Job }

with test_tabs

test "two tabs that play different jobs keep each other's loads" {
  (first, second) = (open_game(), open_game())
  choose_job(second, "Quarry")
  first.type("Drive", "300")
  drive_to(second, 200)
  choose_job(second, "Farm")
  choose_job(first, "Quarry")
  expect second.value("Drive") == "300" and first.value("Drive") == "200"
}

test "two tabs that arrive at once keep both stars, and share what was shown" {
  set_time_limit(120s)
  (first, second) = (open_game(), open_game())
  first.click("Show me")
  start_over(second)
  expect first.count(css(".silhouette")) == 0
  second.click("Show me")
  choose_from_board(second, 9)
  copy_answer(second, Job.later(9).answer())
  load_for_farm(first)
  second.click("Go!")
  wait(2s)
  make_trip(first)
  for tab in [first, second] {
    tab.reload()
    tab.click("More jobs")
    expect tab.texts(css(".tile:has(.silver)")) == ["1 Farm"]
    expect tab.texts(css(".tile:has(.gold)")) == ["9 Balance"]
  }
}

test "starting over empties a load that was saved by a tab that has since been closed" {
  set_time_limit(120s)
  (first, second) = (open_game(), open_game())
  second.click("Show me")
  do_farm(second)
  second.close()
  start_over(first)
  first.reload()
  choose_job(first, "Farm")
  first.click("Go!")
  expect advice(first) == "Wait! The digger has to be all the way on the trailer."
  expect star(first) == "Silver star"
}

test "starting over ends another tab's trip in that job, and leaves other jobs alone" {
  set_time_limit(120s)
  (first, second, third) = (open_game(), open_game(), open_game())
  choose_job(third, "Quarry")
  drive_to(third, 200)
  second.click("Show me")
  load_for_farm(second)
  second.click("Go!")
  wait(2s)
  start_over(first)
  expect second.is_visible("Go!") and second.is_visible("0 of 1 aboard")
  expect second.value("Drive") == "-460" and second.count(css(".silhouette")) == 0
  wait(20s)
  expect star(second) is none and third.value("Drive") == "200"
  do_farm(second)
  expect star(second) == "Gold star"
}

// Three tabs play these at random, beside a plain model. Their loads are saved in different slots.
const jobs: List<Job> = [:farm, :later(9)]

type Stage = empty | loaded | driving | arrived

data Player { tab: BrowserTab, job: Int = 0, stage: Stage = :empty, has_outline: Bool = false }
data Record { saved: Stage = :empty, had_help: Bool = false, star: Text? = none }
data Model { players: List<Player>, records: List<Record> }

fn Model.begin(edit self, who: Int, job: Int) {
  @players[who] = Player { tab: @players[who].tab, job, stage: @records[job].saved }
}

fn Model.finish_trips(edit self) {
  if not @players.any(player => player.stage == :driving) { return }
  wait(20s)
  for edit player in @players {
    if player.stage != :driving { continue }
    player.stage = :arrived
    edit record = @records[player.job]
    is_gold = record.star == "Gold star" or not record.had_help
    record.star = if is_gold { "Gold star" } else { "Silver star" }
  }
}

// A player takes their load one stage further.
fn Model.play_on(edit self, who: Int) {
  Player { tab, job, stage, .. } = copy @players[who]
  match stage {
    :empty => {
      @finish_trips()
      copy_answer(tab, jobs[job].answer())
      @players[who].stage = :loaded
      @records[job].saved = :loaded
    }
    :loaded => {
      tab.click("Go!")
      @players[who].stage = :driving
    }
    :driving | :arrived => @finish_trips()
  }
}

fn Model.take_step(edit self, edit rng: random.Rng) {
  who = rng.below(3)
  Player { tab, job, stage, has_outline } = copy @players[who]
  match rng.below(10) {
    0 => {
      start_over(tab)
      @records[job] = Record { star: @records[job].star }
      for other in 0..3 {
        if @players[other].job == job { @begin(other, job) }
      }
    }
    1 | 2 => if stage is :empty | :loaded {
      tab.click("Show me")
      @players[who].has_outline = not has_outline
      @records[job].had_help = true
    }
    3 => {
      choose_from_board(tab, jobs[1 - job].number())
      @begin(who, 1 - job)
    }
    4 => {
      tab.reload()
      tab.set_frame_rate(10)
      choose_from_board(tab, jobs[job].number())
      @begin(who, job)
    }
    else => @play_on(who)
  }
}

test "whatever three tabs do, each shows the load, the outline and the star that it should" {
  set_time_limit(480s)
  var rng = random.new(each(1..=4))
  var model = Model {
    players: List.filled_by(3, _ => Player { tab: open_game() }),
    records: List.filled(2, Record {}),
  }

  for _ in 0..50 {
    model.take_step(edit rng)
    for Player { tab, job, stage, has_outline } in model.players {
      is_in_yard = stage is :empty | :loaded
      expect (tab.value("Drive") == "-460") == (stage == :empty)
      expect tab.is_visible("0 of {jobs[job].tools().size} aboard") == (stage == :empty)
      expect tab.is_visible("Go!") == is_in_yard
      expect (tab.count(css(".silhouette")) > 0) == (has_outline and is_in_yard)
      expect star(tab) == model.records[job].star
    }
  }
}

// What another tab saves when it starts the farm over, and then drives to 200.
fn start_over_unheard(tab: BrowserTab) {
  pose = `{"drive":200,"boom":180,"stick":-360,"bucket":-260}`
  tab.store(:local, "stars", `{"rounds":[["farm",1]]}`, is_heard: false)
  tab.store(
    :local,
    "loads",
    `[["farm",{"pose":POSE,"round":1}]]`.replace("POSE", pose),
    is_heard: false,
  )
}

fn open_with_copied_load() -> BrowserTab {
  tab = open_game()
  tab.click("Show me")
  load_for_farm(tab)
  tab
}

test "a tab that hasn't heard of a start over earns no star, and its load doesn't come back" {
  tab = open_with_copied_load()
  start_over_unheard(tab)
  if each(true, false) {
    make_trip(tab)
  } else {
    tab.click("Slide the small bucket left")
    tab.reload()
  }

  expect star(tab) is none and tab.value("Drive") == "-460" and tab.is_visible("0 of 1 aboard")
}

test "a tab that slept through a start over is empty when it's shown, and spares the newer load" {
  tab = open_with_copied_load()
  tab.hide()
  start_over_unheard(tab)
  tab.show()
  expect tab.value("Drive") == "-460" and tab.count(css(".silhouette")) == 0
  tab.reload()
  expect tab.value("Drive") == "200"
}

test "starting over stops a lever that's moving in another tab" {
  (first, second) = (open_game(), open_game())
  second.type("Drive", "300")
  wait(1s)
  start_over(first)
  wait(5s)
  expect second.value("Drive") == "-460"
  first.reload()
  expect first.value("Drive") == "-460"
}

test "the page without rounds costs no load and blocks no start over" {
  (first, second) = (open_game(), open_game())
  start_over(first)
  resume_in(first, Job.farm.answer().pose)
  drive_to(second, 200)
  for tab in [first, second] {
    tab.store(:local, "stars", `{"earned":[["beach","silver"]]}`)
  }

  expect first.value("Drive") == "300" and second.value("Drive") == "200"
  start_over(first)
  expect second.value("Drive") == "-460"
}

test "with no room to save anything, help lasts through being hidden, until starting over" {
  set_time_limit(120s)
  tab = open_game()
  tab.set_storage_full(true)
  tab.click("Show me")
  tab.hide()
  tab.show()
  for earned in ["Silver star", "Gold star"] {
    load_for_farm(tab)
    make_trip(tab)
    expect star(tab) == earned
    start_over(tab)
  }
}

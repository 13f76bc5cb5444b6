// Three tabs play two jobs at random, beside a plain model of what each should show.
import random
import test_tabs { BrowserTab, css, wait }
import ./player { choose_from_board, copy_answer, open_game, star, start_over }
import ./rules/job { Job }

with test_tabs

// The first six jobs' loads are saved apart from the later ones'.
const jobs: List<Job> = [:farm, :later(9)]

type Stage = empty | loaded | driving | arrived

data Player { tab: BrowserTab, job: Int = 0, stage: Stage = :empty, has_outline: Bool = false }
data Record { saved: Stage = :empty, had_help: Bool = false, star: Text? = none }
data Model { players: List<Player>, records: List<Record> }

fn Model.begin(edit self, who: Int, job: Int) {
  @players[who] = Player { tab: @players[who].tab, job, stage: @records[job].saved }
}

fn Model.finish_trips(edit self) {
  if not @players.any(player => player.stage == :driving) { return }
  wait(20s)
  for edit player in @players {
    if player.stage != :driving { continue }
    player.stage = :arrived
    edit record = @records[player.job]
    is_gold = record.star == "Gold star" or not record.had_help
    record.star = if is_gold { "Gold star" } else { "Silver star" }
  }
}

// A player takes their load one stage further.
fn Model.play_on(edit self, who: Int) {
  Player { tab, job, stage, .. } = copy @players[who]
  match stage {
    :empty => {
      @finish_trips()
      copy_answer(tab, jobs[job].answer())
      @players[who].stage = :loaded
      @records[job].saved = :loaded
    }
    :loaded => {
      tab.click("Go!")
      @players[who].stage = :driving
    }
    :driving | :arrived => @finish_trips()
  }
}

fn Model.take_step(edit self, edit rng: random.Rng) {
  who = rng.below(3)
  Player { tab, job, stage, has_outline } = copy @players[who]
  match rng.below(10) {
    0 => {
      start_over(tab)
      @records[job] = Record { star: @records[job].star }
      for other in 0..3 {
        if @players[other].job == job { @begin(other, job) }
      }
    }
    1 | 2 => if stage is :empty | :loaded {
      tab.click("Show me")
      @players[who].has_outline = not has_outline
      @records[job].had_help = true
    }
    3 => {
      choose_from_board(tab, jobs[1 - job].number())
      @begin(who, 1 - job)
    }
    4 => {
      tab.reload()
      tab.set_frame_rate(10)
      choose_from_board(tab, jobs[job].number())
      @begin(who, job)
    }
    else => @play_on(who)
  }
}

test "whatever three tabs do, each shows the load, the outline and the star that it should" {
  set_time_limit(120s)
  var rng = random.new(each(1..=4))
  var model = Model {
    players: List.filled_by(3, _ => Player { tab: open_game() }),
    records: List.filled(2, Record {}),
  }

  for _ in 0..50 {
    model.take_step(edit rng)
    for Player { tab, job, stage, has_outline } in model.players {
      is_in_yard = stage is :empty | :loaded
      expect (tab.value("Drive") == "-460") == (stage == :empty)
      expect tab.is_visible("0 of {jobs[job].tools().size} aboard") == (stage == :empty)
      expect tab.is_visible("Go!") == is_in_yard
      expect (tab.count(css(".silhouette")) > 0) == (has_outline and is_in_yard)
      expect star(tab) == model.records[job].star
    }
  }
}

// All sixty jobs. The first six are one for each place, from the easiest to the hardest. A search
// found the figures for the rest, and catalog.tests holds each to the rules of its kind. Players'
// stars and loads are saved by a job's number, so don't reorder them.
import ./answer { Answer, lying, upright, usual_fold }
import ./brief { Brief }
import ./route { road }

// The number of a job that comes after the first six.
pub type Number = Int where 7 <= it <= 60

// They're worked out when the page is built, since it asks for one at every frame.
pub const briefs = List.filled_by(60, i => brief_of(i + 1))

fn brief_of(number: Int) -> Brief {
  match number {
    1 => Brief {
      place: :farm,
      kind: :starter(
        hint: "Curl the digger's bucket and the stick in first. Then the boom can come right down."
      ),
      story: "The ducks need a new pond. Drive the digger up the ramp.",
      route: road(9000, 8000, [(28, :weighbridge), (46, :bridge(4200))]),
      answer: Answer(:forward, 300, usual_fold, [lying(:small_bucket, 8450)]),
    }
    2 => Brief {
      place: :beach,
      kind: :starter(
        hint: "Drive the digger a little at a time, and watch the weight move from wheel to wheel."
      ),
      story: "It's time to dig the biggest sandcastle ever.",
      route: road(7400, 7400, [
        (28, :bridge(4400)), (44, :weighbridge), (60, :hump(250)), (78, :bridge(3800)),
      ]),
      answer: Answer(:forward, 350, usual_fold, [
        upright(:big_bucket, 8300), lying(:small_bucket, 850),
      ]),
    }
    3 => Brief {
      place: :school,
      kind: :starter(hint: "A tool that's too long for a gap may fit if you stand it up."),
      story: "The school is getting a playground, down a very bumpy road.",
      route: road(7500, 6800, [
        (28, :weighbridge), (44, :hump(300)), (60, :bridge(3400)), (76, :hump(400)),
      ]),
      answer: Answer(:forward, 350, usual_fold, [
        upright(:big_bucket, 1000), lying(:small_bucket, 5150), upright(:drill, 8750),
      ]),
    }
    4 => Brief {
      place: :quarry,
      kind: :starter(
        hint: "Turn the digger round and back it up to the step. Put the tools on the step."
      ),
      story: "There are rocks to break. The trailer has a worn tire, so go easy on it!",
      route: road(6300, 7900, [
        (28, :bridge(3700)), (46, :hump(300)), (64, :weighbridge), (80, :bridge(3400)),
      ]),
      answer: Answer(:backward, 580, usual_fold, [
        upright(:big_bucket, 8150), upright(:breaker, 7500),
      ]),
    }
    5 => Brief {
      place: :mountain,
      kind: :starter(
        hint: "A hump lifts whatever is over the wheels. Keep tall things in the middle."
      ),
      story: "Snow has blocked the pass. Watch out for the hump under the bridge!",
      route: road(7800, 7000, [
        (28, :weighbridge), (44, :bridge(3600)), (68, :hump(400)), (68, :bridge(3500)),
      ]),
      answer: Answer(:backward, 520, usual_fold, [
        lying(:big_bucket, 100), lying(:breaker, 7400), upright(:drill, 6800),
      ]),
    }
    6 => Brief {
      place: :dinosaur,
      kind: :starter(
        hint: "Park at the very back, facing the truck. There are gaps under the curled arm."
      ),
      story: "Someone found bones! Bring everything, but mind the truck's tired springs.",
      route: road(9500, 5800, [
        (28, :hump(400)), (44, :weighbridge), (60, :bridge(3200)), (84, :hump(300)),
        (84, :bridge(3500)),
      ]),
      answer: Answer(:forward, 155, usual_fold, [
        upright(:big_bucket, 5700), lying(:small_bucket, 3250), upright(:breaker, 6750),
        lying(:drill, 7500),
      ]),
    }
    7 => Brief {
      place: :farm,
      kind: :squeeze,
      story: "The pigs want a muddy new puddle.",
      route: road(9100, 5500, [(28, :bridge(3300)), (50, :weighbridge), (72, :hump(200))]),
      answer: Answer(:forward, 160, (9, -150, -120), [
        upright(:big_bucket, 6050), lying(:small_bucket, 5150), upright(:breaker, 7900),
      ]),
    }
    8 => Brief {
      place: :beach,
      kind: :bumps,
      story: "A storm has buried the beach huts.",
      route: road(7700, 6100, [
        (28, :weighbridge), (46, :bridge(4000)), (68, :hump(300)), (68, :bridge(3600)),
      ]),
      answer: Answer(:forward, 300, usual_fold, [lying(:big_bucket, 8100), upright(:drill, 1000)]),
    }
    9 => Brief {
      place: :school,
      kind: :balance,
      story: "The school is getting a swimming pool.",
      route: road(5200, 7700, [(28, :weighbridge), (46, :hump(200)), (64, :bridge(4200))]),
      answer: Answer(:forward, 520, (25, -150, -120), [lying(:small_bucket, 2500)]),
    }
    10 => Brief {
      place: :quarry,
      kind: :squeeze,
      story: "A boulder has rolled across the gate.",
      route: road(7900, 6200, [
        (28, :weighbridge), (50, :bridge(3300)), (68, :bridge(3800)), (90, :hump(250)),
      ]),
      answer: Answer(:backward, 430, (8, -150, -90), [
        lying(:big_bucket, 7850), upright(:small_bucket, 6000), upright(:drill, 6750),
      ]),
    }
    11 => Brief {
      place: :mountain,
      kind: :bumps,
      story: "The ski lift needs another tower.",
      route: road(8200, 4900, [
        (28, :hump(300)), (50, :weighbridge), (70, :hump(250)), (70, :bridge(3500)),
        (92, :bridge(3800)),
      ]),
      answer: Answer(:forward, 210, (9, -150, -90), [lying(:small_bucket, 7650)]),
    }
    12 => Brief {
      place: :dinosaur,
      kind: :balance,
      story: "There's a nest of stone eggs to dig out.",
      route: road(11_500, 2100, [(28, :hump(300)), (46, :weighbridge), (64, :bridge(3500))]),
      answer: Answer(:backward, 155, (10, -50, 10), [upright(:big_bucket, 3100)]),
    }
    13 => Brief {
      place: :beach,
      kind: :squeeze,
      story: "The lifeguard needs a new tower.",
      route: road(8700, 6000, [
        (28, :weighbridge), (50, :bridge(3500)), (68, :hump(350)), (86, :bridge(3700)),
        (108, :bridge(3900)),
      ]),
      answer: Answer(:forward, 290, (16, -150, -100), [
        lying(:big_bucket, 4500), upright(:breaker, 500), upright(:drill, 8200),
      ]),
    }
    14 => Brief {
      place: :school,
      kind: :bumps,
      story: "The little ones want a giant sandpit.",
      route: road(7900, 5800, [(28, :weighbridge), (50, :hump(350)), (50, :bridge(3700))]),
      answer: Answer(:backward, 430, (11, -150, -90), [upright(:breaker, 6800)]),
    }
    15 => Brief {
      place: :quarry,
      kind: :balance,
      story: "The dump trucks are waiting for gravel.",
      route: road(5600, 7400, [
        (28, :hump(250)), (46, :bridge(4200)), (68, :bridge(4500)), (90, :weighbridge),
        (108, :hump(200)),
      ]),
      answer: Answer(:forward, 500, (27, -150, -100), [upright(:drill, 1050)]),
    }
    16 => Brief {
      place: :mountain,
      kind: :squeeze,
      story: "The goats' path has slid away.",
      route: road(6900, 7400, [
        (28, :bridge(3500)), (46, :hump(200)), (66, :weighbridge), (86, :hump(250)),
      ]),
      answer: Answer(:backward, 550, (9, -150, -120), [
        lying(:small_bucket, 400), upright(:breaker, 8300), upright(:drill, 7400),
      ]),
    }
    17 => Brief {
      place: :dinosaur,
      kind: :bumps,
      story: "That tail goes on and on!",
      route: road(7600, 6100, [
        (28, :weighbridge), (48, :hump(300)), (48, :bridge(4100)), (68, :bridge(4400)),
      ]),
      answer: Answer(:forward, 330, (20, -140, -90), [
        lying(:big_bucket, 400), upright(:small_bucket, 8650),
      ]),
    }
    18 => Brief {
      place: :farm,
      kind: :balance,
      story: "A ditch is blocked, and the hens have wet feet.",
      route: road(11_200, 2200, [
        (28, :weighbridge), (50, :bridge(4100)), (68, :bridge(3600)), (88, :hump(250)),
      ]),
      answer: Answer(:backward, 155, (14, -60, -40), [lying(:small_bucket, 3500)]),
    }
    19 => Brief {
      place: :school,
      kind: :squeeze,
      story: "The new slide needs a hill.",
      route: road(7700, 7200, [
        (28, :bridge(3700)), (50, :bridge(3500)), (68, :hump(350)), (86, :weighbridge),
        (108, :bridge(3800)),
      ]),
      answer: Answer(:forward, 390, (15, -150, -110), [
        upright(:big_bucket, 8400), upright(:small_bucket, 5500), upright(:breaker, 1750),
        upright(:drill, 900),
      ]),
    }
    20 => Brief {
      place: :quarry,
      kind: :bumps,
      story: "A sculptor wants a huge block of stone.",
      route: road(6600, 6800, [
        (28, :bridge(4000)), (48, :hump(250)), (70, :weighbridge), (92, :hump(250)),
        (92, :bridge(3500)),
      ]),
      answer: Answer(:backward, 570, (10, -150, -90), [
        lying(:small_bucket, 50), lying(:drill, 7450),
      ]),
    }
    21 => Brief {
      place: :mountain,
      kind: :balance,
      story: "A cabin is snowed in up to its roof.",
      route: road(5700, 7800, [
        (28, :hump(200)), (46, :weighbridge), (64, :hump(300)), (82, :bridge(4400)),
        (104, :bridge(4500)),
      ]),
      answer: Answer(:forward, 520, (29, -145, -100), [lying(:breaker, 1900)]),
    }
    22 => Brief {
      place: :dinosaur,
      kind: :squeeze,
      story: "Someone tripped over a giant tooth.",
      route: road(9800, 4900, [(28, :bridge(3500)), (48, :weighbridge), (70, :bridge(3900))]),
      answer: Answer(:backward, 280, (14, -145, -110), [
        lying(:big_bucket, 7550), upright(:small_bucket, 4900), lying(:breaker, 5550),
      ]),
    }
    23 => Brief {
      place: :farm,
      kind: :bumps,
      story: "The new barn needs a flat floor.",
      route: road(7000, 6200, [(28, :weighbridge), (50, :hump(200)), (50, :bridge(3500))]),
      answer: Answer(:forward, 370, (10, -150, -90), [upright(:drill, 450)]),
    }
    24 => Brief {
      place: :beach,
      kind: :balance,
      story: "Someone has found a treasure map!",
      route: road(11_100, 2300, [(28, :hump(250)), (50, :weighbridge), (68, :bridge(3500))]),
      answer: Answer(:backward, 160, (12, -55, -110), [lying(:drill, 4450)]),
    }
    25 => Brief {
      place: :quarry,
      kind: :squeeze,
      story: "The rain has flooded the pit.",
      route: road(7400, 7200, [
        (28, :bridge(3500)), (50, :bridge(3700)), (68, :hump(200)), (86, :bridge(4100)),
        (108, :weighbridge),
      ]),
      answer: Answer(:backward, 550, (8, -150, -120), [
        upright(:big_bucket, 8050), lying(:breaker, 400), upright(:drill, 7450),
      ]),
    }
    26 => Brief {
      place: :mountain,
      kind: :bumps,
      story: "The sleds need a longer run.",
      route: road(7800, 6200, [
        (28, :hump(300)), (28, :bridge(3600)), (46, :bridge(3800)), (64, :weighbridge),
      ]),
      answer: Answer(:forward, 290, (10, -150, -100), [
        upright(:small_bucket, 450), upright(:breaker, 8250),
      ]),
    }
    27 => Brief {
      place: :dinosaur,
      kind: :balance,
      story: "A line of footprints leads under the hill.",
      route: road(5300, 7900, [
        (28, :bridge(4400)), (46, :hump(350)), (64, :weighbridge), (82, :hump(400)),
        (100, :bridge(4500)),
      ]),
      answer: Answer(:forward, 540, (29, -150, -60), [lying(:big_bucket, 1700)]),
    }
    28 => Brief {
      place: :farm,
      kind: :squeeze,
      story: "It's time to plant a row of apple trees.",
      route: road(7400, 6700, [(28, :bridge(3500)), (48, :bridge(3800)), (66, :weighbridge)]),
      answer: Answer(:forward, 360, (16, -145, -100), [
        lying(:big_bucket, 5200), upright(:small_bucket, 8200), lying(:drill, 0),
      ]),
    }
    29 => Brief {
      place: :beach,
      kind: :bumps,
      story: "The crabs want a bigger rock pool.",
      route: road(7400, 6800, [
        (28, :hump(250)), (46, :bridge(3800)), (64, :weighbridge), (86, :hump(250)),
        (86, :bridge(3700)),
      ]),
      answer: Answer(:backward, 520, (15, -150, -110), [
        lying(:big_bucket, 350), lying(:breaker, 7600),
      ]),
    }
    30 => Brief {
      place: :school,
      kind: :balance,
      story: "The class is burying a time capsule.",
      route: road(11_500, 2400, [(28, :hump(300)), (48, :weighbridge), (68, :bridge(4100))]),
      answer: Answer(:backward, 155, (22, -65, -10), [lying(:breaker, 3250)]),
    }
    31 => Brief {
      place: :mountain,
      kind: :squeeze,
      story: "The little train needs a tunnel.",
      route: road(11_200, 4000, [
        (28, :bridge(3400)), (46, :hump(400)), (66, :weighbridge), (84, :bridge(3500)),
      ]),
      answer: Answer(:backward, 160, (13, -145, -100), [
        lying(:big_bucket, 7450), upright(:small_bucket, 8650), upright(:breaker, 5650),
        upright(:drill, 4350),
      ]),
    }
    32 => Brief {
      place: :dinosaur,
      kind: :bumps,
      story: "The museum is missing one leg bone.",
      route: road(7000, 6900, [(28, :hump(200)), (28, :bridge(3500)), (48, :weighbridge)]),
      answer: Answer(:forward, 360, (11, -150, -110), [
        upright(:breaker, 8850), upright(:drill, 750),
      ]),
    }
    33 => Brief {
      place: :farm,
      kind: :balance,
      story: "The sheep need a fence, with a lot of posts.",
      route: road(5700, 7900, [
        (28, :hump(400)), (50, :bridge(4500)), (72, :weighbridge), (92, :bridge(4400)),
      ]),
      answer: Answer(:forward, 530, (30, -150, -70), [
        lying(:big_bucket, 2600), lying(:small_bucket, 1750),
      ]),
    }
    34 => Brief {
      place: :beach,
      kind: :squeeze,
      story: "The ice cream van has sunk in the sand.",
      route: road(8900, 5600, [(28, :weighbridge), (48, :bridge(3300)), (66, :bridge(3500))]),
      answer: Answer(:forward, 210, (8, -150, -120), [
        lying(:small_bucket, 6000), lying(:breaker, 7500), upright(:drill, 100),
      ]),
    }
    35 => Brief {
      place: :school,
      kind: :bumps,
      story: "The running track is full of lumps.",
      route: road(10_400, 3900, [
        (28, :hump(400)), (28, :bridge(3800)), (50, :bridge(4300)), (70, :weighbridge),
      ]),
      answer: Answer(:backward, 210, (7, -150, -120), [
        upright(:big_bucket, 7550), lying(:small_bucket, 4350), upright(:drill, 6150),
      ]),
    }
    36 => Brief {
      place: :quarry,
      kind: :balance,
      story: "Something is sparkling in the rocks!",
      route: road(11_500, 2300, [(28, :weighbridge), (50, :bridge(3700)), (72, :hump(200))]),
      answer: Answer(:backward, 155, (16, -50, -100), [
        upright(:small_bucket, 3150), lying(:drill, 4050),
      ]),
    }
    37 => Brief {
      place: :dinosaur,
      kind: :squeeze,
      story: "Three horns are poking out of the ground.",
      route: road(8200, 6400, [
        (28, :bridge(4000)), (46, :weighbridge), (68, :hump(250)), (90, :bridge(3300)),
      ]),
      answer: Answer(:backward, 410, (8, -150, -90), [
        upright(:big_bucket, 8400), upright(:small_bucket, 7750), lying(:breaker, 5700),
      ]),
    }
    38 => Brief {
      place: :farm,
      kind: :bumps,
      story: "The tractor is stuck in the mud.",
      route: road(8900, 5000, [
        (28, :hump(350)), (50, :weighbridge), (70, :hump(200)), (70, :bridge(3500)),
        (92, :bridge(4100)),
      ]),
      answer: Answer(:forward, 160, (10, -150, -90), [
        lying(:big_bucket, 7500), lying(:drill, 5200),
      ]),
    }
    39 => Brief {
      place: :beach,
      kind: :balance,
      story: "The sandcastle needs a moat.",
      route: road(5600, 7800, [
        (28, :bridge(4400)), (50, :bridge(4200)), (72, :weighbridge), (92, :hump(300)),
      ]),
      answer: Answer(:forward, 530, (26, -150, -90), [
        lying(:small_bucket, 2800), lying(:drill, 700),
      ]),
    }
    40 => Brief {
      place: :school,
      kind: :squeeze,
      story: "The frogs need a pond by the library.",
      route: road(9000, 6000, [
        (28, :bridge(3900)), (50, :bridge(3500)), (72, :weighbridge), (94, :bridge(3600)),
        (112, :hump(200)),
      ]),
      answer: Answer(:forward, 180, (12, -150, -110), [
        lying(:big_bucket, 6050), upright(:small_bucket, 3450), upright(:breaker, 7850),
        upright(:drill, 8450),
      ]),
    }
    41 => Brief {
      place: :quarry,
      kind: :bumps,
      story: "The castle needs stone for its walls.",
      route: road(8400, 6200, [(28, :weighbridge), (46, :hump(350)), (46, :bridge(3600))]),
      answer: Answer(:backward, 410, (7, -150, -110), [
        upright(:big_bucket, 6500), upright(:small_bucket, 1750), lying(:breaker, 7700),
      ]),
    }
    42 => Brief {
      place: :mountain,
      kind: :balance,
      story: "It's time to build the biggest snowman ever.",
      route: road(11_600, 2400, [
        (28, :bridge(3400)), (50, :weighbridge), (72, :bridge(3300)), (94, :bridge(3600)),
        (112, :hump(350)),
      ]),
      answer: Answer(:backward, 155, (8, -50, 10), [
        lying(:big_bucket, 3200), lying(:small_bucket, 6300),
      ]),
    }
    43 => Brief {
      place: :farm,
      kind: :squeeze,
      story: "The cows are thirsty, so let's dig a well.",
      route: road(8600, 5600, [
        (28, :bridge(4200)), (50, :hump(200)), (70, :weighbridge), (88, :bridge(3500)),
      ]),
      answer: Answer(:forward, 190, (7, -150, -120), [
        upright(:big_bucket, 7950), lying(:small_bucket, 5650), upright(:drill, 7400),
      ]),
    }
    44 => Brief {
      place: :beach,
      kind: :bumps,
      story: "The turtles need a path to the sea.",
      route: road(9900, 3800, [
        (28, :bridge(4000)), (46, :weighbridge), (68, :hump(350)), (68, :bridge(3700)),
      ]),
      answer: Answer(:backward, 240, (6, -150, -90), [
        upright(:small_bucket, 8400), lying(:drill, 4850),
      ]),
    }
    45 => Brief {
      place: :school,
      kind: :balance,
      story: "The school garden needs digging over.",
      route: road(5700, 8100, [
        (28, :bridge(4500)), (48, :bridge(4300)), (70, :hump(300)), (88, :weighbridge),
      ]),
      answer: Answer(:forward, 550, (28, -145, -90), [
        upright(:small_bucket, 900), lying(:breaker, 2200),
      ]),
    }
    46 => Brief {
      place: :quarry,
      kind: :squeeze,
      story: "The trucks need a new ramp.",
      route: road(9500, 5300, [
        (28, :bridge(3500)), (50, :bridge(4000)), (72, :bridge(3900)), (94, :weighbridge),
        (116, :bridge(3700)),
      ]),
      answer: Answer(:backward, 320, (15, -150, -100), [
        upright(:big_bucket, 7550), upright(:breaker, 4950), upright(:drill, 5700),
      ]),
    }
    47 => Brief {
      place: :mountain,
      kind: :bumps,
      story: "Rocks have fallen into the stream.",
      route: road(9000, 5400, [
        (28, :hump(200)), (28, :bridge(3500)), (50, :bridge(4000)), (72, :weighbridge),
        (94, :bridge(3800)),
      ]),
      answer: Answer(:forward, 180, (8, -150, -100), [
        lying(:small_bucket, 3500), upright(:breaker, 7550), lying(:drill, 5350),
      ]),
    }
    48 => Brief {
      place: :dinosaur,
      kind: :balance,
      story: "The bone hunters need a new camp.",
      route: road(11_700, 2400, [
        (28, :weighbridge), (46, :hump(400)), (64, :bridge(3800)), (86, :bridge(3600)),
        (104, :hump(200)),
      ]),
      answer: Answer(:backward, 155, (14, -60, 10), [
        upright(:big_bucket, 3300), lying(:drill, 4550),
      ]),
    }
    49 => Brief {
      place: :beach,
      kind: :squeeze,
      story: "The pier is getting new legs.",
      route: road(9300, 5800, [(28, :bridge(4100)), (46, :bridge(3500)), (68, :weighbridge)]),
      answer: Answer(:forward, 220, (10, -150, -100), [
        lying(:big_bucket, 7500), lying(:small_bucket, 6200), upright(:breaker, 0),
        upright(:drill, 8850),
      ]),
    }
    50 => Brief {
      place: :school,
      kind: :bumps,
      story: "The swings need four deep holes.",
      route: road(10_100, 4000, [(28, :weighbridge), (50, :hump(400)), (50, :bridge(3700))]),
      answer: Answer(:backward, 250, (6, -140, -100), [
        lying(:small_bucket, 4550), upright(:breaker, 6050),
      ]),
    }
    51 => Brief {
      place: :quarry,
      kind: :balance,
      story: "A cave has opened up in the cliff.",
      route: road(5400, 8200, [(28, :bridge(4400)), (48, :bridge(4500)), (68, :weighbridge)]),
      answer: Answer(:forward, 580, (30, -150, -100), [
        upright(:big_bucket, 550), lying(:drill, 2000),
      ]),
    }
    52 => Brief {
      place: :mountain,
      kind: :squeeze,
      story: "The rescue dogs need a new kennel.",
      route: road(7700, 6600, [
        (28, :hump(250)), (46, :weighbridge), (68, :bridge(3500)), (86, :hump(350)),
        (104, :bridge(3700)),
      ]),
      answer: Answer(:backward, 470, (7, -150, -120), [
        lying(:small_bucket, 350), upright(:breaker, 7800), upright(:drill, 8700),
      ]),
    }
    53 => Brief {
      place: :dinosaur,
      kind: :bumps,
      story: "Could that be a wing in the rock?",
      route: road(8900, 5800, [
        (28, :weighbridge), (46, :hump(250)), (46, :bridge(3900)), (64, :bridge(4000)),
      ]),
      answer: Answer(:forward, 170, (18, -135, -100), [
        upright(:big_bucket, 5950), lying(:breaker, 7700), upright(:drill, 6850),
      ]),
    }
    54 => Brief {
      place: :farm,
      kind: :balance,
      story: "A giant pumpkin needs digging up.",
      route: road(11_800, 2500, [
        (28, :bridge(3700)), (50, :bridge(3900)), (72, :bridge(3800)), (90, :hump(300)),
        (108, :weighbridge),
      ]),
      answer: Answer(:backward, 155, (14, -65, -80), [
        lying(:small_bucket, 4900), upright(:breaker, 3150),
      ]),
    }
    55 => Brief {
      place: :school,
      kind: :squeeze,
      story: "The bike shed has to be moved.",
      route: road(8100, 6900, [(28, :bridge(4100)), (48, :bridge(3400)), (70, :weighbridge)]),
      answer: Answer(:forward, 310, (11, -145, -120), [
        upright(:big_bucket, 7600), upright(:small_bucket, 800), upright(:breaker, 8600),
        upright(:drill, 100),
      ]),
    }
    56 => Brief {
      place: :quarry,
      kind: :bumps,
      story: "The rock crusher is hungry.",
      route: road(7500, 6500, [
        (28, :hump(350)), (28, :bridge(3600)), (50, :weighbridge), (72, :hump(300)),
        (94, :bridge(3700)),
      ]),
      answer: Answer(:backward, 470, (9, -150, -120), [
        upright(:breaker, 6850), lying(:drill, 7500),
      ]),
    }
    57 => Brief {
      place: :mountain,
      kind: :balance,
      story: "The skaters want a rink.",
      route: road(5700, 8400, [(28, :hump(400)), (46, :bridge(4400)), (64, :weighbridge)]),
      answer: Answer(:forward, 520, (29, -145, -90), [
        lying(:big_bucket, 2350), upright(:breaker, 6850),
      ]),
    }
    58 => Brief {
      place: :dinosaur,
      kind: :squeeze,
      story: "The biggest skull yet has been found!",
      route: road(7600, 7400, [
        (28, :bridge(3700)), (50, :hump(250)), (68, :bridge(3500)), (90, :weighbridge),
      ]),
      answer: Answer(:backward, 580, (16, -145, -120), [
        lying(:big_bucket, 600), lying(:small_bucket, 3200), lying(:breaker, 7550),
        upright(:drill, 50),
      ]),
    }
    59 => Brief {
      place: :farm,
      kind: :bumps,
      story: "The ponies are getting a new stable.",
      route: road(8300, 5900, [(28, :hump(350)), (28, :bridge(3600)), (48, :weighbridge)]),
      answer: Answer(:forward, 260, (11, -150, -120), [
        upright(:big_bucket, 8050), upright(:small_bucket, 6300), upright(:drill, 550),
      ]),
    }
    60 => Brief {
      place: :beach,
      kind: :balance,
      story: "A boat is stuck on the shore.",
      route: road(11_800, 2500, [
        (28, :hump(300)), (46, :bridge(4000)), (66, :weighbridge), (84, :bridge(4300)),
      ]),
      answer: Answer(:backward, 155, (22, -50, 0), [lying(:breaker, 4000), upright(:drill, 3450)]),
    }
    else => panic("there are sixty jobs")
  }
}

// All that one frame of the stage shows.
import ../rules/keyboard { Beats, Key }
import ../rules/mood { Mood }
import ../rules/performance { Flight }
import ./layout { Point }
import ./motion { ball_at, in_beats }

pub data Scene {
  mood: Mood,
  numbers: List<Beats>,
  lit_flag: Int,
  flights: List<Flight>,
  // Each ball heads for its key as that's tuned when it strikes, which may be in another act.
  strike_moods: List<Mood>,
  time: F64,
  gravity: F64,
}

pub fn Scene.ball(self, flight: Flight, beats_ago: F64 = 0.0) -> Point {
  mood = @strike_moods[@flights.find(flight) else panic("that ball isn't in the scene")]
  ball_at(flight, max(@time - beats_ago, F64(flight.thrown)), mood, @gravity)
}

// What's left of a strike. Its age goes from 0 to 1 as the ball comes back up.
pub data Echo { ball: Int, mood: Mood, key: Key, age: F64 }

const echo_beats = 2.0

pub fn Scene.echoes(self) -> List<Echo> {
  var found = List<Echo>()
  for ball, flight in @flights {
    tick = flight.strike_tick() else continue
    age = (@time - in_beats(tick)) / echo_beats
    if 0.0 <= age < 1.0 {
      found.push(Echo { ball, mood: @strike_moods[ball], key: flight.key, age })
    }
  }

  found
}

const ball_hues = [8, 46, 172, 322, 212, 96, 268]

pub fn ball_color(ball: Int, lightness: Int = 62, alpha: F64 = 1.0) -> Text {
  "hsl({ball_hues[ball]} 95% {lightness}% / {alpha.to_fixed(3)})"
}

// Each mood lights the theater in its own colors.
pub data Lighting { wall: Int, curtain: Int, lamp: Int }

pub table lighting(mood: Mood) -> Lighting {
  :sunny   => Lighting { wall: 200, curtain: 354, lamp: 42 }
  :dreamy  => Lighting { wall: 256, curtain: 292, lamp: 318 }
  :smoky   => Lighting { wall: 22, curtain: 172, lamp: 30 }
  :wistful => Lighting { wall: 220, curtain: 232, lamp: 196 }
  :spooky  => Lighting { wall: 160, curtain: 274, lamp: 100 }
  :fiery   => Lighting { wall: 348, curtain: 8, lamp: 20 }
}

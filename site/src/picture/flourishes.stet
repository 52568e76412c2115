// The short-lived things that answer an event: splashes, crumbs, ripples and a word on the exit.
import browser
import math { tau }

import ../rules/meal { Event }
import ../rules/pace { Exit }
import ../rules/vector { Vector, polar }
import ../rules/yard { pestle_radius, water_bowl }
import ./camera { project }
import ./colors { Colors }
import ./paint { Pen, at, dot, ring, scatter }

const gravity = 1500.0

type Kind = splash | thud | crumbs(count: Int) | shreds | verdict(exit: Exit, rhythm: Int)
data Flourish { kind: Kind, place: Vector, born_ms: Int }

pub type Flourishes { all: List<Flourish> = [], pub readonly clock_ms: Int = 0 }

pub fn Flourishes.new() -> Flourishes { Flourishes {} }

table lifetime_ms(kind: Kind) -> Int {
  :splash        => 600
  :thud          => 320
  :crumbs(_)     => 480
  :shreds        => 300
  :verdict(_, _) => 900
}

pub fn Flourishes.age(edit self, ms: Int) {
  @clock_ms += ms
  now = @clock_ms
  @all.retain(flourish => now - flourish.born_ms < lifetime_ms(flourish.kind))
}

pub fn Flourishes.hear(edit self, event: Event, hand_at: Vector, rhythm: Int) {
  match event {
    :dipped => @add(:splash, water_bowl)
    :pulled_free => @add(:shreds, hand_at)
    :checked => @add(:verdict(:late, rhythm), Vector {})
    :landed(exit, struck) => {
      @add(:thud, Vector {})
      for lump in struck { @add(:crumbs(5 + lump.size / 2), lump.at) }
      if exit is some(judged) { @add(:verdict(judged, rhythm), Vector {}) }
    }
    else => {}
  }
}

fn Flourishes.add(edit self, kind: Kind, place: Vector) {
  @all.push(Flourish { kind, place: project(place), born_ms: @clock_ms })
}

pub fn Flourishes.draw(self, pen: Pen, tones: Colors) {
  for flourish in @all {
    age_ms = @clock_ms - flourish.born_ms
    progress = F64(age_ms) / F64(lifetime_ms(flourish.kind))
    pen.global_alpha = min(2.5 * (1.0 - progress), 1.0)
    match flourish.kind {
      :splash => {
        ring(pen, "#ffffff99", flourish.place + at(0.0, 6.0), 24.0 + 54.0 * progress, 3.0)
        draw_spray(pen, "#d9f6fb", flourish, age_ms, 12, 130.0)
      }
      :thud => ring(
        pen,
        "#ffffffaa",
        flourish.place,
        pestle_radius + 110.0 * progress.sqrt(),
        9.0 * (1.0 - progress),
      )
      :crumbs(count) => draw_spray(pen, tones.lump, flourish, age_ms, count, 330.0)
      :shreds => draw_spray(pen, tones.light, flourish, age_ms, 5, 90.0)
      :verdict(exit, rhythm) => draw_verdict(pen, exit, rhythm, progress)
    }
  }

  pen.global_alpha = 1
}

fn draw_spray(pen: Pen, color: Str, flourish: Flourish, age_ms: Int, count: Int, speed: F64) {
  seconds = F64(age_ms) / 1000.0
  salt = flourish.born_ms + flourish.place.x.to_int_clamped(-1000, 1000)
  for i in 0..count {
    velocity = polar(scatter(i, salt: salt) * tau, speed * (0.5 + 0.5 * scatter(i, salt: 1)))
    height = (220.0 + 200.0 * scatter(i, salt: 2)) * seconds - gravity * seconds * seconds / 2.0
    place = flourish.place + project(velocity * seconds, height: max(height, 0.0))
    dot(pen, color, place, 2.5 + 3.0 * scatter(i, salt: 3))
  }
}

fn draw_verdict(pen: Pen, exit: Exit, rhythm: Int, progress: F64) {
  (word, color) = match exit {
    :clean if rhythm > 1 => ("Clean ×{rhythm}", "#0b6d63")
    :clean => ("Clean!", "#0b6d63")
    :close => ("Close", "#a85f00")
    :late => ("Checked", "#b21d14")
  }

  y = -176.0 - 34.0 * progress.sqrt()
  pen.font = "italic bold 46px Georgia, serif"
  pen.stroke_style = "#fff6e2"
  pen.line_width = 10
  pen.stroke_text(word, 84, y)
  pen.fill_style = color
  pen.fill_text(word, 84, y)
}

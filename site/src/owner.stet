// The sweater's owner, who is reading. Their parts are measured from where the middle of the hem
// was.
import shading { Vec2, fract, mix, random, sin, smoothstep, vec2 }
import ./dye
import ./felt { Collage }
import ./seeds { Seed }

pub const leg_length: F32 = 6.6
const head = vec2(0.1, -10.55)

const skins: List<u32> = [0xf3c9a8, 0xe0a87e, 0xbb7f55, 0x96603e]
const hair_colors: List<u32> = [0x3a2a26, 0x9c4a22, 0xd8d2c8, 0x6b4428]
const ink = 0x2c2733
const lips = 0x5c2024
const trousers = 0x4a4660
const cotton = 0xfffaf0
const binding = 0x2f6b5a

pub data Owner { skin: u32, hair: u32, has_bun: Bool }

pub type Mood = reading | startled | looking_down | looking_back | delighted

// `stride` swings the legs from -1 to 1, and `book_drop` lowers the book from 0 to 1.
pub data Pose { mood: Mood, stride: F32, book_drop: F32, time: F32 }

pub fn Owner.new(seed: Seed) -> Owner {
  pick = (random(seed) * 32).to_int_clamped(0, 31)
  Owner { skin: skins[pick % 4], hair: hair_colors[pick / 4 % 4], has_bun: pick >= 16 }
}

// What's under the sweater.
pub fn Owner.add_body(self, edit art: Collage, pose: Pose) {
  for side in [F32(-1), 1] {
    foot = vec2(side * (1.2 + pose.stride * 1.3), leg_length - 0.5)
    art.stroke(vec2(side * 1.2, 0.5), foot - vec2(0, 0.7), 1.05, trousers)
    art.stroke(foot - vec2(0.4, 0), foot + vec2(1, 0), 0.52, 0x63402c)
  }

  art.box(-0.85, -9, 0.85, -6, @skin)
  art.box(-2.9, -6.8, 2.9, -3, @skin, corner: 1.5)
  for side in [F32(-1), 1] {
    art.stroke(vec2(side * 2.6, -5.4), vec2(side * 3, -2.4), 0.6, @skin)
    art.box(side * 1.45 - 0.35, -6.9, side * 1.45 + 0.35, -4.5, cotton)
  }

  art.box(-2.25, -5.2, 2.25, 0, cotton, corner: 0.7)
  add_heart(edit art, vec2(0, -2.3))
  art.box(-2.5, -0.5, 2.5, 1.6, trousers, corner: 0.5)
  art.stroke(vec2(-3, -2.4), vec2(-2.8, 0.6), 0.55, @skin)
  art.stroke(vec2(3, -2.4), pose.book_at() + vec2(0.2, 1.4), 0.52, @skin)
}

fn add_heart(edit art: Collage, point: Vec2) {
  for side in [F32(-1), 1] {
    art.stroke(point, point + vec2(side * 0.42, -0.48), 0.42, 0xe06070, material: :paint)
  }
}

pub fn Owner.add_head(self, edit art: Collage, pose: Pose) {
  center = head + vec2(sin(pose.time * 0.8) * 0.06, 0)
  if @has_bun { art.disc(center + vec2(-1.7, -1.9), 1.05, @hair) }
  art.disc(center + vec2(-0.3, -0.35), 2.25, @hair)
  art.disc(center, 2.05, @skin)
  art.disc(center + vec2(-1.9, 0.25), 0.45, @skin)
  for curl in 0..5 {
    art.disc(center + shading.direction(3.5 + F32(curl) * 0.48) * 1.85, 0.72, @hair)
  }

  middle = center + pose.facing()
  @add_cheeks(edit art, middle, pose.mood)
  @add_eyes(edit art, middle, pose)
  add_mouth(edit art, middle + vec2(0, 1.2), pose.mood)
}

// Where the face is on the head, which shows which way it's turned.
fn Pose.facing(self) -> Vec2 {
  match @mood {
    :reading => vec2(0.45, 0.2)
    :startled => vec2(0.1, 0)
    :looking_down => vec2(0.1, 0.45)
    :looking_back | :delighted => vec2(-0.35, 0.1)
  }
}

// A reader's eyes run along each line of print.
fn Pose.gaze(self) -> Vec2 {
  if @mood == :reading { vec2(0.08 + fract(@time * 0.45) * 0.2, 0.16) } else { @facing() * 0.7 }
}

fn Owner.add_cheeks(self, edit art: Collage, middle: Vec2, mood: Mood) {
  blush = dye.blend(@skin, 0xe84850, if mood is :reading | :startled { 35 } else { 85 })
  for side in [F32(-1), 1] {
    art.disc(middle + vec2(side * 1.05, 0.85), 0.55, blush, material: :fleece)
  }

  art.disc(middle + vec2(0.05, 0.6), 0.24, dye.darker(@skin, 14), material: :paint)
}

fn Owner.add_eyes(self, edit art: Collage, middle: Vec2, pose: Pose) {
  art.stroke(middle - vec2(1.6, 0.1), middle + vec2(1.5, -0.1), 0.06, ink, material: :paint)
  for side in [F32(-1), 1] {
    eye = middle + vec2(side * 0.74, 0)
    art.disc(eye, 0.66, ink, material: :paint)
    art.disc(eye, 0.55, dye.paler(@skin, 70), material: :paint)
    if pose.mood == :delighted or (pose.mood == :reading and fract(pose.time / 4.3) > 0.965) {
      add_curve(edit art, eye - vec2(0, 0.08), vec2(0.3, 0.18), ink)
    } else {
      art.disc(
        eye + pose.gaze(),
        if pose.mood == :startled { 0.12 } else { 0.21 },
        ink,
        material: :paint,
      )
    }
  }
}

fn add_mouth(edit art: Collage, at: Vec2, mood: Mood) {
  match mood {
    :reading => add_curve(edit art, at + vec2(0, 0.05), vec2(0.3, -0.08), lips)
    :delighted => add_curve(edit art, at + vec2(0, 0.25), vec2(0.65, -0.42), lips)
    :startled => art.disc(at + vec2(0, 0.15), 0.4, lips, material: :paint)
    else => art.disc(at, 0.2, lips, material: :paint)
  }
}

// A bent line through `middle`, whose right end is `reach` from there.
fn add_curve(edit art: Collage, middle: Vec2, reach: Vec2, color: u32) {
  points = [F32(-1), -0.5, 0, 0.5, 1].map(along => middle + reach * vec2(along, along * along))
  for k in 1..points.size {
    art.stroke(points[k - 1], points[k], 0.07, color, material: :paint)
  }
}

fn Pose.book_at(self) -> Vec2 { vec2(5.7, -7.6).mix(vec2(6.3, -3), @book_drop) }

// A page turns every so often.
pub fn Owner.add_book(self, edit art: Collage, pose: Pose) {
  spine = pose.book_at()
  turning = smoothstep(0.9, 1, fract(pose.time / 11))
  if turning > 0 and pose.mood == :reading {
    corner = shading.direction(mix(-0.2, -2.9, turning)) * 1.7
    art.plank(spine - vec2(0, 0.4), spine + corner - vec2(0, 0.7), 2.2, cotton)
  }

  for side in [F32(-1), 1] {
    art.plank(spine - vec2(0, 0.3), spine + vec2(side * 1.65, -0.65), 2.5, cotton)
    art.plank(
      spine,
      spine + vec2(side * 1.85, -0.3),
      2.6,
      dye.darker(binding, if side < 0 { 22 } else { 0 }),
    )
  }

  art.stroke(spine - vec2(0, 1.2), spine + vec2(0, 1.2), 0.22, binding)
  art.stroke(spine + vec2(0.55, -0.55), spine + vec2(1.3, -0.67), 0.1, 0xffd766, material: :paint)
  art.disc(spine + vec2(0.2, 1.3), 0.6, @skin)
}
